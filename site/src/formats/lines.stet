// The plain format, with a string on each line:
//
//     # A comment just above a string is a note for its translators.
//     menu.start [12] = Set sail
//
// Several comments run together as one paragraph, but each that begins "#|" is a line of its own.
import scan
import ../rules/source { Source, has_line_break }
import ./json_file
import ./mistake { Mistake, read_limit }

const escape_letters = "nrtu\\"
const own_line_mark = "#|"

pub fn comment(line: Str) -> Str? {
  (line.trim().strip_prefix("#") else try line.trim().strip_prefix("//")).trim()
}

pub fn read(file: Str) -> List<Source> {
  var sources = List<Source>(), note: Text? = none
  for index, line in lines_of(file) {
    if line.trim().strip_prefix(own_line_mark) is some(more) {
      add_to_note(edit note, "\n", unescape(more.trim()))
    } else if comment(line) is some(more) {
      add_to_note(edit note, " ", more)
    } else {
      if not line.is_blank() { sources.push(read_line(line, index + 1, note else "")) }
      note = none
    }
  }

  sources
}

// A lone carriage return ends a line too, as it does once the file is pasted.
fn lines_of(file: Str) -> List<Str> {
  file.lines().flat_map(line => line.trim_end().split('\r').list())
}

fn add_to_note(edit note: Text?, gap: Str, more: Str) {
  if edit note is some(so_far) { so_far.add("{gap}{more}") } else { note = more }
}

fn read_line(text: Str, line: Int, note: Str) -> Source {
  (head, some(value)) = text.cut('=')
    else fail Mistake { line, message: "Put “=” between the label and its text." }

  // A limit has a space or a tab before it, which leaves "items[2]" free to be a label.
  (label, bracket) = head.trim().replace("\t[", " [").cut_text(" [")
  if label.is_blank() { fail Mistake { line, message: "This string has no label." } }
  Source {
    label: unescape(label.trim()),
    text: unescape(value.trim()),
    limit: if bracket is some(rest) { read_limit(rest.trim_suffix("]"), line) } else { none },
    note,
  }
}

// Any other backslash stays as it is, since engines have codes of their own, such as \C[2].
fn unescape(written: Str) -> Text {
  var text = "", rest = written
  while rest.find('\\') is some(at) {
    (char, size) = read_escape(rest[at..])
    text.add("{rest[..at]}{char}")
    rest = rest[at + size..]
  }

  text + rest
}

fn read_escape(text: Str) -> (Char, Int) {
  match text.get(1) {
    some('n') => ('\n', 2)
    some('r') => ('\r', 2)
    some('t') => ('\t', 2)
    some('\\') => ('\\', 2)
    else => scan.unicode_escape(text) else ('\\', 1)
  }
}

// Whether a file has a doubled backslash, and no single one outside an escape. Its comments don't
// count, since the game doesn't read them.
pub fn has_only_doubled_backslashes(file: Str) -> Bool {
  var has_doubled = false
  for line in lines_of(file) {
    if comment(line) is not none { continue }
    var rest = line
    while rest.find('\\') is some(at) {
      (_, size) = read_escape(rest[at..])
      if size == 1 { return false }
      if rest[at..].starts_with(`\\`) { has_doubled = true }
      rest = rest[at + size..]
    }
  }

  has_doubled
}

// Writes a list that reads back just as it is.
pub fn write(sources: [Source], doubles_backslashes: Bool = false) -> Text {
  write_lines(sources, Spelling { guards_ends: true, doubles_backslashes })
}

// `respelled` has the labels that are written with a \u, which the game may not find.
pub data GameFile { text: Text, respelled: List<Text> = [] }

// Writes the labels and texts for a game, which may not know \u.
pub fn write_for_game(sources: [Source], doubles_backslashes: Bool = false) -> GameFile {
  spelling = Spelling { doubles_backslashes }
  text = write_lines(sources.map(it => Source { label: it.label, text: it.text }), spelling)
  var respelled = List<Text>()
  for i, line in text.lines() {
    label = sources[i].label
    if not line.starts_with("{escape(label, spelling)} = ") { respelled.push(label) }
  }

  GameFile { text, respelled }
}

// Which characters are written with a \u: those in `syntax`, and with `guards_ends`, a first or
// last one that a reader would trim. Without `doubles_backslashes`, one is doubled only if it would
// begin an escape.
data Spelling { syntax: Text = "", guards_ends: Bool = false, doubles_backslashes: Bool }

fn write_lines(sources: [Source], spelling: Spelling) -> Text {
  var file = ""
  for source in sources {
    if not source.note.is_empty() { file.add(write_note(source.note, spelling)) }
    syntax = syntax_in(source.label, is_first_line: file.is_empty())
    label = escape(source.label, Spelling { ..spelling, syntax, guards_ends: true })
    limit = if source.limit is some(most) { " [{most}]" } else { "" }
    file.add("{label}{limit} = {escape(source.text, spelling)}\n")
  }

  // A label and a text can add up to a JSON list, as in ["a = b"].
  if json_file.is_list(file) { `\u005b` + file[1..] } else { file }
}

fn write_note(note: Str, spelling: Spelling) -> Text {
  if not has_line_break(note) and note == note.trim() { return "# {note}\n" }
  note.split('\n').list().map(line => "{own_line_mark} {escape(line, spelling)}\n").join("")
}

// What a reader would take for the syntax of this format, or on the first line, of another.
fn syntax_in(label: Str, is_first_line: Bool) -> Text {
  var syntax = "="
  if label.contains(" [") { syntax.add("[") }
  if comment(label) is not none { syntax.add("#/") }
  if is_first_line {
    syntax.add(if label.starts_with("\{") { ",;\{" } else { ",;" })
  }

  syntax
}

fn escape(text: Str, spelling: Spelling) -> Text {
  chars = text.char_list()
  var parts = List<Text>()

  // This goes backward, since whether a backslash needs doubling depends on what follows it.
  for i, char in reverse chars {
    is_guarded =
      spelling.guards_ends and (i == 0 or i == chars.size - 1) and "{char}".trim().is_empty()
    would_escape = parts.last() is some(next) and escape_letters.has(next[0])
    parts.push(match char {
      '\n' => `\n`
      '\r' => `\r`
      '\t' => `\t`
      '\\' if would_escape or spelling.doubles_backslashes => `\\`
      _ if is_guarded or spelling.syntax.contains("{char}") => "\\u{Int(char).hex(4)}"
      else => "{char}"
    })
  }

  parts.reversed().join("")
}
