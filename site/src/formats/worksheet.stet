// A worksheet is a spreadsheet of just the lines that one language has left to do.
import ../rules/board { Board }
import ../rules/entry { Entry }
import ./formats { byte_order_mark }
import ./headings
import ./marks

pub fn write(board: Board, language: Str) -> Text {
  var writer = marks.writer(headings.of_worksheet.size)
  writer.write_row(headings.of_worksheet)
  for entry in board.left_to_do(language) { writer.write_row(row_for(entry, language)) }

  // Without this mark, Excel garbles accents.
  byte_order_mark + writer.take_text()
}

// The translation is left blank, so that a row that comes back untouched can't undo later work.
fn row_for(entry: Entry, language: Str) -> List<Text> {
  (source, card) = (entry.source, entry.card(language))
  limit = if source.limit is some(most) { "{most}" } else { "" }
  earlier = card.old_translation(source)?.source else ""
  [source.label, source.text, "", limit, source.note, card.text, earlier]
}
