// The plain format, with a string on each line:
//
//     # A comment just above a string is a note for its translators.
//     menu.start [12] = Set sail
//
// Several comments run together as one paragraph, but each that begins "#|" is a line of its own.
import scan
import ../rules/source { Source, has_line_break }
import ./json_file
import ./mistake { Mistake, read_limit }
import ./spelling { Backslashes, GameFile }

const escape_letters = "nrtu\\"
const own_line_mark = "#|"

pub fn comment(line: Str) -> Str? {
  (line.trim().strip_prefix("#") else try line.trim().strip_prefix("//")).trim()
}

pub fn read(file: Str) -> List<Source> {
  var sources = List<Source>(), note: Text? = none
  for index, line in lines_of(file) {
    if line.trim().strip_prefix(own_line_mark) is some(more) {
      add_to_note(edit note, "\n", unescape(more.trim()))
    } else if comment(line) is some(more) {
      add_to_note(edit note, " ", more)
    } else {
      if not line.is_blank() { sources.push(read_line(line, index + 1, note else "")) }
      note = none
    }
  }

  sources
}

// A lone carriage return ends a line too, as it does once the file is pasted.
fn lines_of(file: Str) -> List<Str> {
  file.lines().flat_map(line => line.trim_end().split('\r').list())
}

fn add_to_note(edit note: Text?, gap: Str, more: Str) {
  if edit note is some(so_far) { so_far.add("{gap}{more}") } else { note = more }
}

fn read_line(text: Str, line: Int, note: Str) -> Source {
  (head, some(value)) = text.cut('=')
    else fail Mistake { line, message: "Put “=” between the label and its text." }

  // A limit has a space or a tab before it, which leaves "items[2]" free to be a label.
  (label, bracket) = head.trim().replace("\t[", " [").cut_text(" [")
  if label.is_blank() { fail Mistake { line, message: "This string has no label." } }
  Source {
    label: unescape(label.trim()),
    text: unescape(value.trim()),
    limit: if bracket is some(rest) { read_limit(rest.trim_suffix("]"), line) } else { none },
    note,
  }
}

// Any other backslash stays as it is, since engines have codes of their own, such as \C[2].
fn unescape(written: Str) -> Text {
  var text = "", rest = written
  while rest.find('\\') is some(at) {
    (char, size) = read_escape(rest[at..])
    text.add("{rest[..at]}{char}")
    rest = rest[at + size..]
  }

  text + rest
}

fn read_escape(text: Str) -> (Char, Int) {
  match text.get(1) {
    some('n') => ('\n', 2)
    some('r') => ('\r', 2)
    some('t') => ('\t', 2)
    some('\\') => ('\\', 2)
    else => scan.unicode_escape(text) else ('\\', 1)
  }
}

// A file doubles its backslashes if it has a doubled one, and no single one outside an escape. Its
// comments don't count, since the game doesn't read them.
pub fn backslashes_in(file: Str) -> Backslashes {
  var has_doubled = false
  for line in lines_of(file) {
    if comment(line) is not none { continue }
    var rest = line
    while rest.find('\\') is some(at) {
      (_, size) = read_escape(rest[at..])
      if size == 1 { return :sparing }
      if rest[at..].starts_with(`\\`) { has_doubled = true }
      rest = rest[at + size..]
    }
  }

  if has_doubled { :doubled } else { :sparing }
}

// Writes the board's own list, with its limits and notes, so that it reads back just as it is.
pub fn write_current_list(sources: [Source], backslashes: Backslashes) -> Text {
  write_lines(sources, Guards { outer_spaces: true }, backslashes).text
}

// Writes the labels and texts for a game, which may not know \u, so no text has one.
pub fn write_export(sources: [Source], backslashes: Backslashes) -> GameFile {
  strings = sources.map(source => Source { label: source.label, text: source.text })
  write_lines(strings, Guards {}, backslashes)
}

// Which of a field's characters are written with a \u, lest a reader take them for `syntax` or trim
// them off.
data Guards { syntax: Text = "", outer_spaces: Bool = false }

fn write_lines(sources: [Source], for_texts: Guards, backslashes: Backslashes) -> GameFile {
  var file = "", respelled = List<Text>()
  for source in sources {
    if not source.note.is_empty() { file.add(write_note(source.note, backslashes)) }
    syntax = syntax_in(source.label, is_first_line: file.is_empty())
    label = escape(source.label, Guards { syntax, outer_spaces: true }, backslashes)
    if label.has_code { respelled.push(source.label) }
    limit = if source.limit is some(most) { " [{most}]" } else { "" }
    file.add("{label.text}{limit} = {escape(source.text, for_texts, backslashes).text}\n")
  }

  // A label and a text can add up to a JSON list, as in ["a = b"].
  if json_file.is_list(file) {
    file = `\u005b` + file[1..]
    if respelled.first() != sources[0].label { respelled.insert(0, sources[0].label) }
  }

  GameFile { text: file, respelled }
}

fn write_note(note: Str, backslashes: Backslashes) -> Text {
  if not has_line_break(note) and note == note.trim() { return "# {note}\n" }
  note.split('\n')
    .list()
    .map(
      line => "{own_line_mark} {escape(line, Guards { outer_spaces: true }, backslashes).text}\n"
    )
    .join("")
}

// What a reader would take for the syntax of this format, or on the first line, of another.
fn syntax_in(label: Str, is_first_line: Bool) -> Text {
  var syntax = "="
  if label.contains(" [") { syntax.add("[") }
  if comment(label) is not none { syntax.add("#/") }
  if is_first_line {
    syntax.add(if label.starts_with("\{") { ",;\{" } else { ",;" })
  }

  syntax
}

// `has_code` says whether any character was written with a \u.
data Escaped { text: Text, has_code: Bool }

fn escape(text: Str, guards: Guards, backslashes: Backslashes) -> Escaped {
  chars = text.char_list()
  var parts = List<Text>(), has_code = false

  // This goes backward, since whether a backslash needs doubling depends on what follows it.
  for i, char in reverse chars {
    is_guarded =
      guards.outer_spaces and (i == 0 or i == chars.size - 1) and "{char}".trim().is_empty()
    would_escape = parts.last() is some(next) and escape_letters.has(next[0])
    parts.push(match char {
      '\n' => `\n`
      '\r' => `\r`
      '\t' => `\t`
      '\\' if would_escape or backslashes == :doubled => `\\`
      _ if is_guarded or guards.syntax.contains("{char}") => {
        has_code = true
        "\\u{Int(char).hex(4)}"
      }
      else => "{char}"
    })
  }

  Escaped { text: parts.reversed().join(""), has_code }
}
