// Strings as a JSON object. In nested objects, the names on the way down are joined by dots.
import json
import scan
import ../rules/source { Source }
import ./mistake { Mistake }

// JSON readers limit how deep a file may be, so a label with more parts than this isn't nested.
const max_levels = 16

// A repeated name is refused later, with a message that says which it is.
const options = json.Options { allow_duplicates: true, allow_comments: true }

// It has to be valid JSON, since a label may begin with a bracket too.
pub fn is_list(file: Str) -> Bool {
  if not file.trim_start().starts_with("[") { return false }
  _ = json.parse_with(file, options) catch _ { return false }
  true
}

// Returns the strings, and whether any were nested.
pub fn read(file: Str) -> (List<Source>, Bool) {
  if is_list(file) {
    fail Mistake {
      message: `This is a JSON list. An object of labels and texts is needed, such as {"quit": "Quit"}.`,
    }
  }

  document = json.parse_with(file, options) catch error {
    line = error.offset.map(offset => scan.position(file, offset).line)
    fail Mistake {
      line,
      message: "This isn't valid JSON. Look for a missing quote, comma or brace.",
    }
  }

  var sources = List<Source>()
  collect(document.root(), [], edit sources)
  is_nested = document.root().as_object() is some(members)
    and members.list().any(it => it.value.as_text() is none)
  if not is_nested {
    for edit source in sources { source.path = none }
  }

  (sources, is_nested)
}

fn collect(group: json.Node, outer: [Text], edit sources: List<Source>) fails Mistake {
  members = group.as_object()
    else fail Mistake { message: "“{outer.join(".")}” has to be a text, or an object of texts." }

  for member in members {
    path: List<Text> = outer + [Text(member.name)]
    if member.value.as_text() is some(text) {
      sources.push(Source { label: path.join("."), text, path })
    } else {
      collect(member.value, path, edit sources)
    }
  }
}

pub fn write_flat(sources: [Source]) -> Text {
  json.pretty(json.encode(Map.of(sources, source => (source.label, source.text)))) + "\n"
}

pub fn write_nested(sources: [Source]) -> Text {
  // Only a string with a shorter label can be in another's way.
  var text_paths = Set<List<Text>>()
  for source in sources.sorted_by(it => it.label.size) {
    text_paths.add(path_of(source, text_paths))
  }

  json.pretty(write_group(sources.map(source => (path_of(source, text_paths), source.text)))) + "\n"
}

// If "menu" is a string, it can't be an object too, so "menu.start" stays in one piece.
fn path_of(source: Source, text_paths: Set<List<Text>>) -> List<Text> {
  path = wanted_path(source)
  for count in 1..path.size {
    if text_paths.has(path[..count]) { return whole_path(source) }
  }

  path
}

fn wanted_path(source: Source) -> List<Text> {
  if source.path is some(path) { return path }
  parts = source.label.split('.').list().map(part => Text(part))
  if parts.size > max_levels or parts.has("") { whole_path(source) } else { parts }
}

fn whole_path(source: Source) -> List<Text> { [source.label] }

fn write_group(strings: [(List<Text>, Text)]) -> Text {
  var groups = Map<Text, List<(List<Text>, Text)>>()
  for (path, text) in strings {
    name = path.first() else return json.quote(text)
    groups.get_or_insert(name, []).push((path[1..], text))
  }

  "\{{groups.map((name, group) => "{json.quote(name)}:{write_group(group)}").join(",")}}"
}
