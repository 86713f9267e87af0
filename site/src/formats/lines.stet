// The plain format, with a string on each line:
//
//     # A comment just above a string is a note for its translators.
//     menu.start [12] = Set sail
//
// Several comments run together as one paragraph, but each that begins "#|" is a line of its own.
import scan
import ../rules/source { Source, has_line_break }
import ./json_file
import ./mistake { Mistake, read_limit }

const escape_letters = "nrtu\\"
const own_line_mark = "#|"

pub fn comment(line: Str) -> Str? {
  (line.trim().strip_prefix("#") else try line.trim().strip_prefix("//")).trim()
}

pub fn read(file: Str) -> List<Source> {
  var sources = List<Source>(), note: Text? = none
  for index, line in file.lines() {
    if line.trim().strip_prefix(own_line_mark) is some(more) {
      add_to_note(edit note, "\n", unescape(more.trim()))
    } else if comment(line) is some(more) {
      add_to_note(edit note, " ", more)
    } else {
      if not line.is_blank() { sources.push(read_line(line, index + 1, note else "")) }
      note = none
    }
  }

  sources
}

fn add_to_note(edit note: Text?, gap: Str, more: Str) {
  if edit note is some(so_far) { so_far.add("{gap}{more}") } else { note = more }
}

fn read_line(text: Str, line: Int, note: Str) -> Source {
  (head, some(value)) = text.cut('=')
    else fail Mistake { line, message: "Put “=” between the label and its text." }

  // A limit has a space or a tab before it, which leaves "items[2]" free to be a label.
  (label, bracket) = head.trim().replace("\t[", " [").cut_text(" [")
  if label.is_blank() { fail Mistake { line, message: "This string has no label." } }
  Source {
    label: unescape(label.trim()),
    text: unescape(value.trim()),
    limit: if bracket is some(rest) { read_limit(rest.trim_suffix("]"), line) } else { none },
    note,
  }
}

// Any other backslash stays as it is, since engines have codes of their own, such as \C[2].
fn unescape(written: Str) -> Text {
  var text = "", rest = written
  while rest.find('\\') is some(at) {
    (char, size) = read_escape(rest[at..])
    text.add("{rest[..at]}{char}")
    rest = rest[at + size..]
  }

  text + rest
}

fn read_escape(text: Str) -> (Char, Int) {
  match text.get(1) {
    some('n') => ('\n', 2)
    some('r') => ('\r', 2)
    some('t') => ('\t', 2)
    some('\\') => ('\\', 2)
    else => scan.unicode_escape(text) else ('\\', 1)
  }
}

pub fn write(sources: [Source]) -> Text {
  var file = ""
  for source in sources {
    if not source.note.is_empty() { file.add(write_note(source.note)) }
    limit = if source.limit is some(most) { " [{most}]" } else { "" }
    file.add("{escape_label(source.label)}{limit} = {escape(source.text, "")}\n")
  }

  // A label and a text can add up to a JSON list, as in ["a = b"].
  if json_file.is_list(file) { `\u005b` + file[1..] } else { file }
}

fn write_note(note: Str) -> Text {
  if not has_line_break(note) and note == note.trim() { return "# {note}\n" }
  note.split('\n').list().map(line => "{own_line_mark} {escape(line, "")}\n").join("")
}

// A game may not read escapes in labels, so they're used only for what would be taken for the
// syntax of this format or another.
fn escape_label(label: Str) -> Text {
  var syntax = "=,;"
  if label.contains(" [") { syntax.add("[") }
  if comment(label) is not none or label.starts_with("\{") { syntax.add("#/\{") }
  escape(label, syntax)
}

fn escape(text: Str, syntax: Str) -> Text {
  chars = text.char_list()
  var parts = List<Text>()

  // This goes backward, since whether a backslash needs doubling depends on what follows it.
  for i, char in reverse chars {
    would_be_trimmed = char.is_space() and (i == 0 or i == chars.size - 1)
    would_escape = parts.last() is some(next) and escape_letters.has(next[0])
    parts.push(match char {
      '\n' => `\n`
      '\r' => `\r`
      '\t' => `\t`
      '\\' if would_escape => `\\`
      _ if would_be_trimmed or syntax.contains("{char}") => "\\u{Int(char).hex(4)}"
      else => "{char}"
    })
  }

  parts.reversed().join("")
}
