// Strings as CSV, or as cells that were copied from a spreadsheet.
import csv
import ../rules/source { Source }
import ./cells { Row }
import ./headings
import ./mistake { Mistake, read_limit }

pub fn read(rows: [Row]) -> List<Source> {
  columns = headings.source_columns(rows.first() else return [])
  rows[if columns.has_header { 1 } else { 0 }..].map(row => {
    if columns.text >= row.cells.size {
      fail Mistake { line: row.line, message: "This row has no cell for its text." }
    }

    limit = row.cell(columns.limit)
    Source {
      label: row.cell(columns.label),
      text: row.cell(columns.text),
      limit: if limit.is_blank() { none } else { read_limit(limit, row.line) },
      note: row.cell(columns.note),
    }
  })
}

// This is for the game to read, so no cell is altered to suit a spreadsheet.
pub fn write(sources: [Source]) -> Text {
  var file = ""
  csv.add_exact_row(edit file, ["label", "text"], ',')
  for source in sources {
    csv.add_exact_row(edit file, [source.label, source.text], ',')
  }

  file
}
