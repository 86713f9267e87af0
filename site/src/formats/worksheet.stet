// A worksheet is a spreadsheet of just the lines that one language has left to do.
import ../languages
import ../rules/board { Board, Language }
import ../rules/entry { Entry }
import ../rules/offers { Offer }
import ./formats { byte_order_mark }
import ./line_ends
import ./marks
import ./mistake { Mistake }
import ./sheet

const headings: List<Text> = [
  "label", "source", "translation", "limit", "note", "draft so far", "earlier source",
]

pub fn write(board: Board, language: Str) -> Text {
  var writer = marks.writer(headings.size)
  writer.write_row(headings)
  for entry in board.left_to_do(language) { writer.write_row(cells(entry, language)) }

  // Without this mark, Excel garbles accents.
  byte_order_mark + writer.take_text()
}

// The translation is left blank, so that a row that comes back untouched can't undo later work.
fn cells(entry: Entry, language: Str) -> List<Text> {
  (source, card) = (entry.source, entry.card(language))
  limit = if source.limit is some(most) { "{most}" } else { "" }
  earlier = entry.earlier(language)?.source else ""
  [source.label, source.text, "", limit, source.note, card.text, earlier]
}

// Reads a filled-in worksheet, or else a translated file in any of the source's formats.
pub fn read(pasted: Str, language: Language, board: Board) -> List<Offer> {
  text = pasted.trim_prefix(byte_order_mark)
  if formats.cell_separator(text) is some(separator)
      and read_sheet(sheet.read_rows(text, separator), language, board) is some(offers) {
    return line_ends.restore_in_rows(offers, board, language.code)
  }

  // An export in lines has its originals with their outer spaces, which reading takes off.
  file = formats.read(text)
  trimmed = Map.of(board.entries, entry => (entry.source.label, Text(entry.source.text.trim())))
  offers = file.sources.map(line => Offer {
    label: line.label,
    translation: line.text,
    is_still_original: file.format == :lines and trimmed.get(line.label) == line.text,
  })

  if file.format == :csv { line_ends.restore_in_rows(offers, board, language.code) } else { offers }
}

fn read_sheet(rows: [sheet.Row], language: Language, board: Board) -> List<Offer>? {
  header = try rows.first()
  label = try header.column(sheet.label_headings)
  translation = translation_column(header, rows[1..], label, language) else {
    if header.is_header() { check_column_left(header, language, board) }
    return none
  }

  (source, draft) = (header.column(["source"]), header.column(["draft so far"]))

  // A game's own sheet has the wording under some other heading, such as "English(en)".
  original = if source is none { header.without(translation).text_column() } else { none }
  wording = if source is none { original } else { source }
  offers = rows[1..].map(row => Offer {
    label: row.cell(label),
    source: wording.map(column => row.cell(column)),
    translation: row.cell(translation),
    draft: row.cell(draft),
    is_still_original: original is not none and row.cell(translation) == row.cell(original),
  })

  // Only a worksheet has marks, and a game's own sheet has no such column.
  if source is none { offers } else { marks.unmark(offers, board, language.code) }
}

// A sheet that doesn't name its translation is read as a source, which would take any language.
fn check_column_left(header: sheet.Row, language: Language, board: Board) {
  heading = header.cell(header.only_column_left("translation"))
  others = (languages.common + board.languages).filter(other => other.code != language.code)
  if others.any(other => sheet.names_language(heading, other)) {
    fail Mistake {
      line: header.line,
      message: "“{heading.trim()}” is another language's column. Head the right one “translation”.",
    }
  }
}

fn translation_column(
  header: sheet.Row,
  rows: [sheet.Row],
  label: Int,
  language: Language,
) -> Int? {
  (code, name) = (language.code.lower_ascii(), language.name.lower_ascii())
  if not sheet.label_headings.has(code) {
    return header.column(["translation", code, name]) else header.coded_column(code)
  }

  // Indonesian's code is "id", which more often heads the labels, or a column of numbers.
  named = header.column(["translation", name]) else header.coded_column(code)
  if named is not none or header.has_codes() { return named }
  var others = header.without(label)
  while others.column([code]) is some(column) {
    if not has_only_digits(rows, column) { return column }
    others = others.without(column)
  }

  none
}

// A column that's all blank may be one that nobody has filled in yet.
fn has_only_digits(rows: [sheet.Row], column: Int) -> Bool {
  cells = rows.map(row => Text(row.cell(column).trim())).join("")
  not cells.is_empty() and cells.bytes.all(byte => byte.is_digit())
}
