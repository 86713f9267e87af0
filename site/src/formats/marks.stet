// A mark is an apostrophe that a worksheet adds to a cell, as in '-5 HP, so that a spreadsheet
// won't take it for a formula or a number. These functions tell marks from the text's own
// apostrophes.
import csv
import ../rules/board { Board }
import ../rules/offers { Offer }
import ./line_ends

// Writes rows with their marks.
pub fn writer(columns: Size) -> csv.Writer {
  csv.Writer.for_people(',', columns: List.filled(columns, :words))
}

// Takes the marks out of a returned worksheet's rows.
pub fn unmark(rows: [Offer], board: Board, language: Str) -> List<Offer> {
  strings = Map.of(board.entries, it => (it.source.label, (it.source.text, it.card(language).text)))
  known = known_texts(board, language)
  shows_marks = rows.any(row => row.label.starts_with("'") and not strings.has(row.label))
  hides_marks = rows.any(row => {
    (wording, _) = strings.get(row.label) else return false
    row.source == wording and begins_with_mark(wording)
  })

  rows.map(row => {
    source_cell = row.source else return row

    // If the board has both -a and '-a, the cell '-a goes by its wording, and then by the other
    // rows.
    var labels = readings(row.label).filter(label => strings.has(label))
    if shows_marks { labels.sort_by(label => marked(label) != row.label) }
    label = labels.first_where(label => reading_as(source_cell, strings[label].0) is not none)
      else labels.first()
      else likeliest(row.label, known, hides_marks)

    (wording, text) = strings.get(label) else ("", "")
    source = reading_as(source_cell, wording) else likeliest(source_cell, known, hides_marks)
    draft = reading_as(row.draft, text) else likeliest(row.draft, known, hides_marks)
    translation = without_copied_marks(row.translation, [source, draft])
    Offer { ..row, label, source, translation, draft }
  })
}

// What a row may quote, though its string has been renamed, reworded or removed since.
fn known_texts(board: Board, language: Str) -> Set<Text> {
  texts = (board.entries + board.shelf).flat_map(entry => {
    card = entry.card(language)
    [entry.source.text, card.text, card.earlier?.source else ""]
  })

  Set.of((texts + board.changes.filter_map(change => change.was?.text)).map(line_ends.plain))
}

fn marked(text: Str) -> Text {
  // A reader would skip a row that had only a blank cell.
  var row = writer(2)
  row.write_row(["label", text])
  rows = csv.rows(row.take_text(), ',') catch _ {
    panic("a row that was just written can't be read")
  }

  rows[0][1]
}

fn begins_with_mark(text: Str) -> Bool { marks_in(marked(text).char_list(), text).has(0) }

// The texts that a worksheet would have written as this cell, if its first mark may be hidden.
fn originals(cell: Str) -> List<Text> {
  (shown, hidden) = (csv.unescape_formula(cell), csv.unescape_formula("'{cell}"))
  var found = List<Text>()
  if marked(shown) == cell { found.push(shown) }
  if marked(hidden) == "'{cell}" and begins_with_mark(hidden) { found.push(hidden) }

  found
}

// All that a cell may stand for, beginning with itself.
fn readings(cell: Str) -> List<Text> {
  if cell.has('\'') { [Text(cell)] + originals(cell) } else { [cell] }
}

fn reading_as(cell: Str, wanted: Str) -> Text? {
  readings(cell).first_where(text => line_ends.are_alike(text, wanted))
}

// If the board doesn't know the text, it goes by whether the sheet is seen to hide marks.
fn likeliest(cell: Str, known: Set<Text>, hides_marks: Bool) -> Text {
  if not cell.has('\'') { return cell }
  guess = if hides_marks { originals(cell).last() } else { originals(cell).first() }
  readings(cell).first_where(text => known.has(line_ends.plain(text))) else guess else cell
}

// An apostrophe is a copy if it stands where a mark could, and before the same character as a mark
// in one of the `quoted` texts' cells.
fn without_copied_marks(translation: Str, quoted: [Text]) -> Text {
  if not translation.has('\'') { return translation }
  signs = quoted.flat_map(text => {
    cell = marked(text).char_list()
    marks_in(cell, text).map(at => cell[at + 1])
  })

  typed = translation.char_list()
  var chars = copy typed
  for at in marks_in(typed, csv.unescape_formula(translation)) {
    if signs.has(typed[at + 1]) { chars.remove(at) }
  }

  chars.map(char => "{char}").join("")
}

// Where a cell has an apostrophe that its text lacks, from last to first. Of several in a row, the
// mark is the first.
fn marks_in(cell: [Char], text: Str) -> List<Int> {
  var left = text.char_list(), marks = List<Int>()
  for at, char in reverse cell {
    if left.last() == char { _ = left.pop() } else { marks.push(at) }
  }

  marks
}
