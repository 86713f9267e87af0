// Strings as CSV, or as cells that were copied from a spreadsheet.
import csv
import text_search
import ../rules/board { Language }
import ../rules/source { Source }
import ./mistake { Mistake, read_limit }

pub const label_headings = ["label", "key", "keys", "id"]
const text_headings = ["text", "source", "original", "english", "en", "value"]
const limit_headings = ["limit", "max", "max length"]
const note_headings = ["note", "notes", "comment", "context"]

pub data Row { line: Int, cells: List<Text> }

pub fn Row.cell(self, column: Int?) -> Text {
  if column is some(at) { @cells.get(at) else "" } else { "" }
}

// Which of this row's cells is one of these headings.
pub fn Row.column(self, headings: [Str]) -> Int? {
  @cells.find_where(cell => is_among(cell, headings))
}

fn is_among(cell: Str, headings: [Str]) -> Bool { headings.has(cell.trim().lower_ascii()) }

// Which of this row's cells ends in this code in round brackets, as "French (fr)" does.
pub fn Row.coded_column(self, code: Str) -> Int? {
  @cells.find_where(cell => code_in(cell) == code)
}

pub fn Row.has_codes(self) -> Bool { @cells.any(cell => code_in(cell) is not none) }

fn code_in(heading: Str) -> Text? {
  (_, code) = (try heading.trim().strip_suffix(")")).cut_last('(')
  (try code).trim().lower_ascii()
}

// Whether a heading is a language's name or code, or ends in its code.
pub fn names_language(heading: Str, language: Language) -> Bool {
  [language.name, language.code].any(name => text_search.equals_no_case(name, heading.trim()))
    or code_in(heading) == language.code.lower_ascii()
}

pub fn Row.text_column(self) -> Int? { @column(text_headings) else @coded_column("en") }

// These headings with one left blank, so that a search finds only the others.
pub fn Row.without(self, column: Int) -> Row {
  var others = copy self
  others.cells[column].clear()
  others
}

// Where the text is if no heading names it. A refusal asks for the heading `wanted`.
pub fn Row.only_column_left(self, wanted: Str) -> Int {
  set_aside = label_headings[..] + limit_headings + note_headings
  left = List.filled_by(@cells.size, at => at).filter(at => not is_among(@cells[at], set_aside))
  [only] = left else fail Mistake {
    line: @line,
    message: "It isn't clear which column to read. Head the right one “{wanted}”.",
  }

  only
}

pub fn Row.is_header(self) -> Bool {
  label = @column(label_headings) else return false

  // "item.key,Key" is a string. "context,key,de" can't be, as it has a word where the limit goes.
  limit = @cell(Columns {}.limit).trim()
  could_be_string = limit.is_empty() or limit.to_int() is not none
  label == 0 or @text_column() is not none or not could_be_string
}

// Leaves out blank rows.
pub fn read_rows(file: Str, separator: csv.Separator) -> List<Row> {
  // A spreadsheet doesn't escape the quotation marks in cells that are copied from it.
  var repaired = csv.repair(file, separator, csv.Leniency { quotes: :allow_stray })
  if separator == '\t' and not begins_in_quotes(file) { repaired = escape_own_quotes(repaired) }
  var reader = csv.reader(repaired, separator), rows = List<Row>()
  while reader.next() catch error { fail quoting_mistake(error.line) } {
    if reader.row.all(cell => cell.is_blank()) { continue }
    if rows.first() is some(first) and reader.row.size > first.cells.size {
      message = "This row has more cells than the first. Does its text need quotes around it?"
      fail Mistake { line: reader.line, message }
    }

    rows.push(Row { line: reader.line, cells: reader.row })
  }

  rows
}

// Whether the first cell is in quotes, which is the sign of a program that quotes every cell.
fn begins_in_quotes(file: Str) -> Bool {
  cells = file.trim_start()
  inside = between_quotes(cells) else return false
  follows_blank_cell = file[..file.size - cells.size].ends_with("\t")
  not follows_blank_cell and cells.get(inside.size + 2) is none | some('\t' | '\r' | '\n')
}

const needs_quotes = ascii_set("\t\r\n\"")

// A spreadsheet quotes a copied cell only if it has to, so any other quotes are part of the text.
// The file has been repaired, so each quote that this meets opens a cell.
fn escape_own_quotes(repaired: Str) -> Text {
  var escaped = "", rest = repaired
  while rest.find('"') is some(at) and between_quotes(rest[at..]) is some(inside) {
    quotes = if inside.bytes.find_in(needs_quotes) is none { `"""` } else { `"` }
    escaped.add("{rest[..at]}{quotes}{inside}{quotes}")
    rest = rest[at + inside.size + 2..]
  }

  escaped + rest
}

// What's between the quote that begins a text and the next one that isn't doubled.
fn between_quotes(text: Str) -> Str? {
  rest = try text.strip_prefix(`"`)
  var at = 0
  loop {
    at += try rest[at..].find('"')
    if rest.get(at + 1) != '"' { return rest[..at] }
    at += 2
  }
}

fn quoting_mistake(line: Int) -> Mistake {
  Mistake { line, message: "A quotation mark here is out of place, or is never closed." }
}

// Without headings, the columns are the label, the text, the limit and the note.
data Columns { label: Int? = 0, text: Int? = 1, limit: Int? = 2, note: Int? = 3 }

fn named_columns(header: Row) -> Columns {
  Columns {
    label: header.column(label_headings),
    text: header.text_column() else header.only_column_left("text"),
    limit: header.column(limit_headings),
    note: header.column(note_headings),
  }
}

pub fn read(file: Str, separator: csv.Separator) -> List<Source> {
  var rows = read_rows(file, separator), columns = Columns {}
  if rows.first() is some(first) and first.is_header() {
    columns = named_columns(first)
    rows.remove(0)
  }

  rows.map(row => {
    if columns.text is some(column) and column >= row.cells.size {
      fail Mistake { line: row.line, message: "This row has no cell for its text." }
    }

    limit = row.cell(columns.limit)
    Source {
      label: row.cell(columns.label),
      text: row.cell(columns.text),
      limit: if limit.is_blank() { none } else { read_limit(limit, row.line) },
      note: row.cell(columns.note),
    }
  })
}

// This is for the game to read, so no cell is altered to suit a spreadsheet.
pub fn write(sources: [Source]) -> Text {
  var file = ""
  csv.add_exact_row(edit file, ["label", "text"], ',')
  for source in sources {
    csv.add_exact_row(edit file, [source.label, source.text], ',')
  }

  file
}
