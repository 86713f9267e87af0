// Tells what format a list of strings is in, and reads and writes each.
import csv
import ../rules/source { Source }
import ./cells
import ./json_file
import ./lines
import ./mistake { Mistake }
import ./sheet
import ./spelling { Backslashes, Format, GameFile, Spelling }

pub data StringFile { sources: List<Source>, spelling: Spelling }

pub const byte_order_mark = "\u{feff}"

pub fn read(pasted: Str) -> StringFile fails Mistake {
  text = pasted.trim_prefix(byte_order_mark)
  (sources, format) = read_strings(text)
  check_strings(sources)
  backslashes: Backslashes = if format == :lines { lines.backslashes_in(text) } else { :sparing }
  StringFile { sources, spelling: Spelling { format, backslashes } }
}

fn read_strings(text: Str) -> (List<Source>, Format) {
  if is_json(text) {
    (sources, is_nested) = json_file.read(text)
    (sources, if is_nested { :nested_json } else { :json })
  } else if cell_separator(text) is some(separator) {
    (sheet.read(cells.read_rows(text, separator)), :csv)
  } else {
    (lines.read(text), :lines)
  }
}

fn is_json(text: Str) -> Bool { text.trim().starts_with("\{") or json_file.is_list(text) }

// A file is in cells if its first line has a separator before any "=", other than a tab before a
// limit.
pub fn cell_separator(text: Str) -> csv.Separator? {
  first_line = text.trim_start().cut('\n').0
  if is_json(text) or lines.comment(first_line) is not none { return none }
  head = if first_line.has('=') { first_line.cut('=').0.trim() } else { first_line }
  if first_line.has('=') and bracketed_number(head.cut('\t').1 else "") is not none { return none }
  csv.Separator.of(head[try head.bytes.find_in(ascii_set("\t,;"))])
}

fn bracketed_number(text: Str) -> Int? {
  (try (try text.trim().strip_prefix("[")).strip_suffix("]")).trim().to_int()
}

pub fn check_strings(sources: [Source]) {
  if sources.is_empty() { fail Mistake { message: "There are no strings in this." } }
  check_labels(sources)
}

pub fn check_labels(sources: [Source]) {
  var seen = Set<Text>()
  for source in sources {
    if source.label.is_blank() { fail Mistake { message: "“{source.text}” has no label." } }
    if not seen.add(source.label) {
      fail Mistake { message: "The label “{source.label}” is used twice." }
    }
  }
}

pub fn write_export(sources: [Source], spelling: Spelling) -> GameFile {
  match spelling.format {
    :lines => lines.write_export(sources, spelling.backslashes)
    :json => GameFile { text: json_file.write_flat(sources) }
    :nested_json => GameFile { text: json_file.write_nested(sources) }
    :csv => GameFile { text: sheet.write(sources) }
  }
}
