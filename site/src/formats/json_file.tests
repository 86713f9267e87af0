import ../rules/board { Board }
import ../rules/update { updated }
import ./formats
import ./lines

const names = ["a", "b", "a.b", "b.", ".", "", "é"]

type Name = Int where 0 <= it < names.size
type Names = List<Name> where 1 <= it.size <= 3
type Paths = List<Names> where 1 <= it.size <= 6

// An object that has each of these paths, apart from any that runs through another's text.
fn object_of(paths: [List<Name>], text: Str) -> Text {
  if paths.any(path => path.is_empty()) { return "\"{text}\"" }
  var members = List<Text>()
  for name, group in paths.group_by(path => path[0]) {
    rests: List<List<Name>> = group.map(path => path[1..])
    members.push("\"{names[name]}\":{object_of(rests, "{text}{name}")}")
  }

  "\{{members.join(",")}}"
}

// This is none if a label is blank or two paths make the same one, which the page refuses.
fn board_from(file: Str) -> Board? {
  sources = read(file).0
  formats.check_labels(sources) catch _ { return none }
  updated(Board(), sources)
}

fn export_of(board: Board) -> Text { write_nested(board.exported("fr")).words().list().join("") }

test "a nested export has the shape of its source" (paths: Paths, is_edited_as_lines: Bool) {
  file = `{"ui":` + object_of(paths.map(path => path), "T") + `,"app.name":"Ferry"}`
  var board = board_from(file) else return
  if is_edited_as_lines {
    board = updated(board, lines.read(lines.write_current_list(board.sources(), :sparing)))
  }

  expect export_of(board) == file
}

test "a nested export loses no string when a list adds others among them" (
  paths: Paths,
  added: Paths,
) {
  first = board_from(object_of(paths.map(path => path), "T")) else return
  labels = first.sources().map(source => source.label)
    + added.map(path => path.map(name => names[name]).join("."))
  sources = Set.of(labels).keys().map(label => Source { label, text: label })
  found = read(export_of(updated(first, sources))).0
  expect found.map(it => (it.label, it.text)).sorted()
    == sources.map(it => (it.label, it.text)).sorted()
}
