import csv
import ../rules/board { Board }
import ../rules/helpers { bring_back, french, set_card, with_source }
import ../rules/offers { preview }
import ../rules/styles { first_three }
import ./returned

// With so few words, many strings differ only in their line ends.
table Ending | text: Str {
  unix       | "\n"
  windows    | "\r\n"
  old_mac    | "\r"
}

data Cell { says_out: Bool, ending: Ending }
type Cells = List<Cell> where 1 <= it.size <= 4

fn Cell.text(self) -> Text { "Keep{@ending.text}{if @says_out { "out" } else { "off" }}" }

fn sheet_of(cells: [Cell], prefix: Str) -> Text {
  var file = ""
  for i, cell in cells {
    csv.add_exact_row(edit file, ["{prefix}{i}", cell.text()], ',')
  }

  file
}

// A file as the page gets it. A browser's field has only line feeds.
fn arriving(file: Str, is_pasted: Bool) -> Text {
  if is_pasted {
    file.split_text("\r\n").list().join("\n").replace("\r", "\n")
  } else {
    file
  }
}

fn taking(board: Board, file: Str, is_pasted: Bool) -> Board {
  with_source(board, arriving(file, is_pasted))
}

fn reviewed(file: Str, is_pasted: Bool) -> Board {
  var board = taking(Board(), file, is_pasted)
  for at in 0..board.entries.size { set_card(edit board, at, "Texte {at}", :reviewed) }

  board
}

test "the same source changes nothing, however it came before and comes now" (
  cells: Cells,
  was_pasted: Bool,
  is_pasted: Bool,
) {
  as_lines = List.filled_by(cells.size, i => "k{i} = Go{cells[i].ending.text}").join("")
  file = each(sheet_of(cells, "k"), as_lines)
  board = reviewed(file, was_pasted)
  expect taking(board, file, is_pasted) == board
}

test "a string keeps its review through a rename or a removal, whatever line ends its cell has" (
  cells: Cells,
  was_pasted: Bool,
  is_pasted: Bool,
) {
  board = reviewed(sheet_of(cells, "k"), was_pasted)
  later = if each(false, true) {
    taking(board, sheet_of(cells, "ui.k"), is_pasted)
  } else {
    taking(taking(board, "other,Other", true), sheet_of(cells, "k"), is_pasted)
  }

  expect later.entries.map(entry => entry.card("fr"))
    == board.entries.map(entry => entry.card("fr"))
}

test "a wording that's changed back is the same wording, whatever line ends its cell has" (
  cell: Cell,
  was_pasted: Bool,
  is_pasted: Bool,
) {
  reworded = taking(reviewed(sheet_of([cell], "k"), was_pasted), "k0,Go", true)
  entry = taking(reworded, sheet_of([cell], "k"), is_pasted).entries[0]
  expect not entry.card("fr").is_outdated(entry.source)
}

test "the same returned sheet drafts nothing more, however it came before and comes now" (
  cells: Cells,
  was_pasted: Bool,
  is_pasted: Bool,
) {
  // Every other row is still the original.
  var board = taking(Board(), sheet_of(cells, "k"), false), file = ""
  headings: List<Text> =
    each(["key", "text"], ["key", "fr"], ["key", "fr", "en"], ["key", "fr", "source"])
  csv.add_exact_row(edit file, headings, ',')
  for i, cell in cells {
    translation = if i % 2 == 0 { cell.text().replace("Keep", "Garde") } else { cell.text() }
    csv.add_exact_row(edit file, ["k{i}", translation, cell.text()][..headings.size], ',')
  }

  offers = returned.read(arriving(file, was_pasted), french, board)
  for i, outcome in bring_back(edit board, offers) {
    is_drafted = i % 2 == 0 or headings.has("source")
    expect outcome == if is_drafted { :drafted } else { :untranslated }
    if is_drafted {
      expect board.entries[i].card("fr").text == csv.rows(arriving(file, was_pasted), ',')[i + 1][1]
    }
  }

  again = returned.read(arriving(file, is_pasted), french, board)
  expect preview(board.entries, "fr", again, first_three).outcomes.all(it => not it.is_taken)
}

test "in lines and JSON, other line ends are another text" {
  board = reviewed("a,\"Keep\r\nout\"", false)
  later = taking(board, each(`a = Keep\nout`, `{"a": "Keep\nout"}`), true)
  entry = later.entries[0]
  expect entry.source.text == "Keep\nout" and entry.card("fr").is_outdated(entry.source)
}
