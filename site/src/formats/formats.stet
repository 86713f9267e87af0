// Tells what format a list of strings is in, and reads and writes each.
import csv
import ../rules/board { Board }
import ../rules/source { Source }
import ../rules/update { updated }
import ./cells
import ./json_file
import ./line_ends
import ./lines
import ./mistake { Mistake }
import ./sheet

pub table Format | title: Str    | extension: Str {
  lines          | "Lines"       | "txt"
  json           | "JSON"        | "json"
  nested_json    | "Nested JSON" | "json"
  csv            | "CSV"         | "csv"
}

pub data StringFile { format: Format, sources: List<Source>, doubles_backslashes: Bool = false }

// The board once this is its source.
pub fn StringFile.applied_to(self, board: Board) -> Board {
  sources = if @format == :csv { line_ends.restore_in_source(@sources, board) } else { @sources }
  var next = updated(board, sources)
  next.doubles_backslashes = @doubles_backslashes
  next
}

pub const byte_order_mark = "\u{feff}"

pub fn read(pasted: Str) -> StringFile fails Mistake {
  text = pasted.trim_prefix(byte_order_mark)
  file = if is_json(text) {
    (sources, is_nested) = json_file.read(text)
    StringFile { format: if is_nested { :nested_json } else { :json }, sources }
  } else if cell_separator(text) is some(separator) {
    StringFile { format: :csv, sources: sheet.read(cells.read_rows(text, separator)) }
  } else {
    doubles_backslashes = lines.has_only_doubled_backslashes(text)
    StringFile { format: :lines, sources: lines.read(text), doubles_backslashes }
  }

  check_strings(file.sources)
  file
}

fn is_json(text: Str) -> Bool { text.trim().starts_with("\{") or json_file.is_list(text) }

// A file is in cells if its first line has a separator before any "=", other than a tab before a
// limit.
pub fn cell_separator(text: Str) -> csv.Separator? {
  first_line = text.trim_start().cut('\n').0
  if is_json(text) or lines.comment(first_line) is not none { return none }
  head = if first_line.has('=') { first_line.cut('=').0.trim() } else { first_line }
  if first_line.has('=') and bracketed_number(head.cut('\t').1 else "") is not none { return none }
  csv.Separator.of(head[try head.bytes.find_in(ascii_set("\t,;"))])
}

fn bracketed_number(text: Str) -> Int? {
  (try (try text.trim().strip_prefix("[")).strip_suffix("]")).trim().to_int()
}

pub fn check_strings(sources: [Source]) {
  if sources.is_empty() { fail Mistake { message: "There are no strings in this." } }
  check_labels(sources)
}

pub fn check_labels(sources: [Source]) {
  var seen = Set<Text>()
  for source in sources {
    if source.label.is_blank() { fail Mistake { message: "“{source.text}” has no label." } }
    if not seen.add(source.label) {
      fail Mistake { message: "The label “{source.label}” is used twice." }
    }
  }
}

pub fn write(sources: [Source], format: Format, doubles_backslashes: Bool = false) -> Text {
  match format {
    :lines => lines.write_for_game(sources, doubles_backslashes).text
    :json => json_file.write_flat(sources)
    :nested_json => json_file.write_nested(sources)
    :csv => sheet.write(sources)
  }
}
