// A worksheet is a spreadsheet of just the lines that one language has left to do.
import ../rules/board { Board, Language }
import ../rules/entry { Entry }
import ../rules/offers { Offer }
import ./cells { Row }
import ./formats { byte_order_mark }
import ./headings { ReturnedColumns }
import ./line_ends
import ./marks
import ./sheet

pub fn write(board: Board, language: Str) -> Text {
  var writer = marks.writer(headings.of_worksheet.size)
  writer.write_row(headings.of_worksheet)
  for entry in board.left_to_do(language) { writer.write_row(row_for(entry, language)) }

  // Without this mark, Excel garbles accents.
  byte_order_mark + writer.take_text()
}

// The translation is left blank, so that a row that comes back untouched can't undo later work.
fn row_for(entry: Entry, language: Str) -> List<Text> {
  (source, card) = (entry.source, entry.card(language))
  limit = if source.limit is some(most) { "{most}" } else { "" }
  earlier = entry.earlier(language)?.source else ""
  [source.label, source.text, "", limit, source.note, card.text, earlier]
}

// Reads a filled-in worksheet, or else a translated file in any of the source's formats.
pub fn read(pasted: Str, language: Language, board: Board) -> List<Offer> {
  // A file that has been saved again may have gained a second mark.
  text = pasted.trim_prefix(byte_order_mark).trim_prefix(byte_order_mark)
  if formats.cell_separator(text) is some(separator) {
    offers = read_sheet(cells.read_rows(text, separator), language, board)
    return line_ends.restore_in_rows(offers, board, language.code)
  }

  // An export in lines has its originals with their outer spaces, which reading takes off.
  file = formats.read(text)
  trimmed = Map.of(board.entries, entry => (entry.source.label, Text(entry.source.text.trim())))
  file.sources.map(line => Offer {
    label: line.label,
    translation: line.text,
    is_still_original: file.format == :lines and trimmed.get(line.label) == line.text,
  })
}

fn read_sheet(rows: [Row], language: Language, board: Board) -> List<Offer> {
  match headings.returned_layout(rows, language, board.languages) {
    :named(columns) => {
      offers = rows[1..].map(row => offer_in(row, columns))
      if columns.is_worksheet { marks.unmark(offers, board, language.code) } else { offers }
    }
    :as_source => {
      strings = sheet.read(rows)
      formats.check_strings(strings)
      strings.map(string => Offer { label: string.label, translation: string.text })
    }
  }
}

fn offer_in(row: Row, columns: ReturnedColumns) -> Offer {
  (source, translation) = (columns.wording.map(at => row.cell(at)), row.cell(columns.translation))
  Offer {
    label: row.cell(columns.label),
    source,
    translation,
    draft: row.cell(columns.draft),
    is_still_original: not columns.is_worksheet and source == translation,
  }
}
