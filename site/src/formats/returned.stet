// Reads the translations that come back: a filled-in worksheet, or a translated file in any of the
// source's formats.
import ../rules/board { Board, Language }
import ../rules/offers { Offer }
import ../rules/source { Source }
import ./cells { Row }
import ./formats { byte_order_mark }
import ./headings { ReturnedColumns }
import ./mistake { Mistake }
import ./quotes
import ./sheet

pub fn read(pasted: Str, language: Language, board: Board) -> List<Offer> fails Mistake {
  // A file that has been saved again may have gained a second byte order mark.
  text = pasted.trim_prefix(byte_order_mark).trim_prefix(byte_order_mark)
  if formats.cell_separator(text) is some(separator) {
    (rows, is_worksheet) = read_sheet(cells.read_rows(text, separator), language, board.languages)
    return quotes.restore_in_sheet(rows, is_worksheet, board, language.code)
  }

  file = formats.read(text)
  rows = file.sources.map(offer_of)
  if file.spelling.format == :lines {
    quotes.restore_in_lines(rows, board, language.code)
  } else {
    rows
  }
}

// Returns the rows as they're written, and whether they're a worksheet's.
fn read_sheet(rows: [Row], language: Language, lanes: [Language]) -> (List<Offer>, Bool) {
  match headings.returned_layout(rows, language, lanes) {
    :named(columns) => (rows[1..].map(row => offer_in(row, columns)), columns.is_worksheet)
    :as_source => {
      strings = sheet.read(rows)
      formats.check_strings(strings)
      (strings.map(offer_of), false)
    }
  }
}

fn offer_of(string: Source) -> Offer { Offer { label: string.label, translation: string.text } }

fn offer_in(row: Row, columns: ReturnedColumns) -> Offer {
  (source, translation) = (columns.wording.map(at => row.cell(at)), row.cell(columns.translation))
  Offer {
    label: row.cell(columns.label),
    source,
    translation,
    draft: row.cell(columns.draft),
    repeats_game_wording: not columns.is_worksheet and source == translation,
  }
}
