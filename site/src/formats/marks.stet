// A mark is an apostrophe that a worksheet adds to a cell, as in '-5 HP, so that a spreadsheet
// won't take it for a formula or a number. These functions tell marks from the text's own
// apostrophes.
import csv

// Writes rows with their marks.
pub fn writer(columns: Size) -> csv.Writer {
  csv.Writer.for_people(',', columns: List.filled(columns, :words))
}

// Whether a sheet has marks. Some spreadsheets hide one that begins a cell.
pub type Marking = unmarked | marked | first_hidden

// All that a cell may stand for, beginning with itself.
pub fn Marking.readings(self, cell: Str) -> List<Text> {
  if self != :unmarked and cell.has('\'') { [Text(cell)] + originals(cell) } else { [cell] }
}

// What a cell stands for, if there's nothing to go by but how its sheet was saved.
pub fn Marking.guess(self, cell: Str) -> Text {
  match self {
    :unmarked => cell
    :marked => originals(cell).first() else cell
    :first_hidden => originals(cell).last() else cell
  }
}

// The cell that a worksheet has for a text.
pub fn marked(text: Str) -> Text {
  // A reader would skip a row that had only a blank cell.
  var row = writer(2)
  row.write_row(["label", text])
  rows = csv.rows(row.take_text(), ',') catch _ {
    panic("a row that was just written can't be read")
  }

  rows[0][1]
}

pub fn begins_with_mark(text: Str) -> Bool { marks_in(marked(text).char_list(), text).has(0) }

// The texts that a worksheet would have written as this cell, if its first mark may be hidden.
fn originals(cell: Str) -> List<Text> {
  (shown, hidden) = (csv.unescape_formula(cell), csv.unescape_formula("'{cell}"))
  var found = List<Text>()
  if marked(shown) == cell { found.push(shown) }
  if marked(hidden) == "'{cell}" and begins_with_mark(hidden) { found.push(hidden) }

  found
}

// An apostrophe is a copy if it stands where a mark could, and before the same character as a mark
// in one of the `quoted` texts' cells.
pub fn without_copied_marks(translation: Str, quoted: [Text]) -> Text {
  if not translation.has('\'') { return translation }
  signs = quoted.flat_map(text => {
    cell = marked(text).char_list()
    marks_in(cell, text).map(at => cell[at + 1])
  })

  typed = translation.char_list()
  var chars = copy typed
  for at in marks_in(typed, csv.unescape_formula(translation)) {
    if signs.has(typed[at + 1]) { chars.remove(at) }
  }

  chars.map(char => "{char}").join("")
}

// Where a cell has an apostrophe that its text lacks, from last to first. Of several in a row, the
// mark is the first.
fn marks_in(cell: [Char], text: Str) -> List<Int> {
  var left = text.char_list(), marks = List<Int>()
  for at, char in reverse cell {
    if left.last() == char { _ = left.pop() } else { marks.push(at) }
  }

  marks
}
