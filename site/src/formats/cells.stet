// Splits CSV, or cells that were copied from a spreadsheet, into rows.
import csv
import ./mistake { Mistake }

pub data Row { line: Int, cells: List<Text> }

pub fn Row.cell(self, column: Int?) -> Text {
  if column is some(at) { @cells.get(at) else "" } else { "" }
}

// Leaves out blank rows.
pub fn read_rows(file: Str, separator: csv.Separator) -> List<Row> {
  // A spreadsheet doesn't escape the quotation marks in cells that are copied from it.
  var repaired = csv.repair(file, separator, csv.Leniency { quotes: :allow_stray })
  if separator == '\t' and not begins_in_quotes(file) { repaired = escape_own_quotes(repaired) }
  var reader = csv.reader(repaired, separator), rows = List<Row>()
  while reader.next() catch error { fail quoting_mistake(error.line) } {
    if reader.row.all(cell => cell.is_blank()) { continue }
    if rows.first() is some(first) and reader.row.size > first.cells.size {
      message = "This row has more cells than the first. Does its text need quotes around it?"
      fail Mistake { line: reader.line, message }
    }

    rows.push(Row { line: reader.line, cells: reader.row })
  }

  rows
}

// Whether the first cell is in quotes, which is the sign of a program that quotes every cell.
fn begins_in_quotes(file: Str) -> Bool {
  cells = file.trim_start()
  inside = between_quotes(cells) else return false
  follows_blank_cell = file[..file.size - cells.size].ends_with("\t")
  not follows_blank_cell and cells.get(inside.size + 2) is none | some('\t' | '\r' | '\n')
}

const needs_quotes = ascii_set("\t\r\n\"")

// A spreadsheet quotes a copied cell only if it has to, so any other quotes are part of the text.
// The file has been repaired, so each quote that this meets opens a cell.
fn escape_own_quotes(repaired: Str) -> Text {
  var escaped = "", rest = repaired
  while rest.find('"') is some(at) and between_quotes(rest[at..]) is some(inside) {
    quotes = if inside.bytes.find_in(needs_quotes) is none { `"""` } else { `"` }
    escaped.add("{rest[..at]}{quotes}{inside}{quotes}")
    rest = rest[at + inside.size + 2..]
  }

  escaped + rest
}

// What's between the quote that begins a text and the next one that isn't doubled.
fn between_quotes(text: Str) -> Str? {
  rest = try text.strip_prefix(`"`)
  var at = 0
  loop {
    at += try rest[at..].find('"')
    if rest.get(at + 1) != '"' { return rest[..at] }
    at += 2
  }
}

fn quoting_mistake(line: Int) -> Mistake {
  Mistake { line, message: "A quotation mark here is out of place, or is never closed." }
}
