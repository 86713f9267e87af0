// A returned file quotes the board's labels, wordings and drafts, but not always to the letter. A
// worksheet has added marks, pasting changes a cell's line ends, and a line loses its outer spaces.
// These functions work out which of the board's texts was meant, and put that back.
import ../rules/board { Board }
import ../rules/offers { Offer }
import ./line_ends { are_alike, plain }
import ./marks { Marking }

// The texts that a string's own row would quote.
data Own { wording: Text, draft: Text }

fn own_texts(board: Board, language: Str) -> Map<Text, Own> {
  Map.of(board.entries, entry => {
    (entry.source.label, Own { wording: entry.source.text, draft: entry.card(language).text })
  })
}

// An export has its originals with their outer spaces, which reading its lines takes off.
pub fn restore_in_lines(take rows: List<Offer>, board: Board, language: Str) -> List<Offer> {
  by_label = own_texts(board, language)
  for edit row in rows {
    if by_label.get(row.label) is some(own) and row.translation == own.wording.trim() {
      row.translation = own.wording
    }
  }

  rows
}

// Only a worksheet has marks. A game's own sheet keeps every apostrophe.
pub fn restore_in_sheet(
  rows: [Offer],
  is_worksheet: Bool,
  board: Board,
  language: Str,
) -> List<Offer> {
  by_label = own_texts(board, language)
  today = Set.of(by_label.values().flat_map(own => [own.wording, own.draft]))
  reader = Reader {
    marking: if is_worksheet { marking_of(rows, by_label) } else { :unmarked },
    shows_label_marks: rows.any(row => row.label.starts_with("'") and not by_label.has(row.label)),
    known: if is_worksheet { known_texts(board, language) } else { Set() },
    by_plain: Map.of(today.keys(), text => (plain(text), text)),
    by_label,
    today,
  }

  rows.map(row => reader.restored(row))
}

// What's known of one sheet, and of the board that it has come back to.
data Reader {
  marking: Marking,
  shows_label_marks: Bool,
  by_label: Map<Text, Own>,
  // Every wording and draft that the lane has now, and the same by their plain line ends.
  today: Set<Text>,
  by_plain: Map<Text, Text>,
  // For choosing among a marked cell's readings.
  known: Set<Text>,
}

// A spreadsheet has hidden the marks if some wording that was sent with one is back without it.
fn marking_of(rows: [Offer], by_label: Map<Text, Own>) -> Marking {
  is_hidden = rows.any(row => {
    own = by_label.get(row.label) else return false
    row.source == own.wording and marks.begins_with_mark(own.wording)
  })

  if is_hidden { :first_hidden } else { :marked }
}

// What a row may quote, though its string has been renamed, reworded or removed since. They all
// have plain line ends.
fn known_texts(board: Board, language: Str) -> Set<Text> {
  texts = (board.entries + board.shelf).flat_map(entry => {
    card = entry.card(language)
    [entry.source.text, card.text, card.earlier?.source else ""]
  })

  Set.of((texts + board.changes.filter_map(change => change.was?.text)).map(plain))
}

fn Reader.restored(self, row: Offer) -> Offer {
  label = @label_of(row)
  own = @by_label.get(label)
  source = row.source.map(cell => @quote(cell, own?.wording))
  draft = @quote(row.draft, own?.draft)

  var translation = row.translation
  if @marking != :unmarked and source is some(wording) {
    translation = marks.without_copied_marks(translation, [wording.as_read, draft.as_read])
  }

  // A translation keeps the line ends that it was written with, unless it's no news.
  if own is some(texts) {
    if source is none and are_alike(translation, texts.wording) { translation = texts.wording }
    if are_alike(translation, texts.draft) { translation = texts.draft }
  }

  Offer { ..row, label, source: source?.text, translation, draft: draft.text }
}

// If the board has both -a and '-a, the cell '-a goes by its wording, and then by the other rows.
fn Reader.label_of(self, row: Offer) -> Text {
  if @marking == :unmarked { return row.label }
  var labels = @marking.readings(row.label).filter(label => @by_label.has(label))
  if @shows_label_marks { labels.sort_by(label => marks.marked(label) != row.label) }
  if row.source is some(cell)
      and labels.first_where(it => @reading_as(cell, @by_label[it].wording) is not none)
        is some(label) {
    return label
  }

  labels.first() else @likeliest(row.label)
}

// What a cell stands for, with the cell's own line ends and then with the board's.
data Quote { as_read: Text, text: Text }

// A cell quotes its own string's text if it can. If that string has changed, it may quote any.
fn Reader.quote(self, cell: Str, own: Str?) -> Quote {
  if own is some(text) and @reading_as(cell, text) is some(as_read) {
    return Quote { as_read, text }
  }

  as_read = @likeliest(cell)
  text = if @today.has(as_read) { as_read } else { @by_plain.get(plain(as_read)) else as_read }
  Quote { as_read, text }
}

fn Reader.reading_as(self, cell: Str, wanted: Str) -> Text? {
  @marking.readings(cell).first_where(text => are_alike(text, wanted))
}

fn Reader.likeliest(self, cell: Str) -> Text {
  readings = @marking.readings(cell)
  if readings.size == 1 { return cell }
  readings.first_where(text => @known.has(plain(text))) else @marking.guess(cell)
}
