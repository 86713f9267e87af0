import csv
import ../rules/helpers { bring_back, french, joined, set_card }
import ../rules/source { Source }
import ../rules/update { updated }
import ./headings
import ./returned { read }
import ./worksheet

// Texts that are made of these have apostrophes wherever a worksheet might add one of its own.
const scraps = ["'", "-", "'+", "=", "80s", "07", "a", ",", ";", " ", "\n", "\"", "'-a"]

type Scraps = List<u8> where it.size <= 4

// Its last letter keeps it from being blank.
fn cell_of(picks: [u8]) -> Text { joined(scraps, picks) + "é" }

fn sheet_of(rows: [List<Text>]) -> Text {
  var file = ""
  for row in rows { csv.add_exact_row(edit file, row, ',') }
  file
}

test "every cell of a game's own sheet comes in as it was written" (
  label: Scraps,
  wording: Scraps,
  typed: Scraps,
) {
  row: List<Text> = [cell_of(label), cell_of(wording), cell_of(typed) + "!"]
  file = sheet_of([["key", "en", each("fr", "translation")], row])
  expect read(file, french, Board())
    == [Offer { label: row[0], source: row[1], translation: row[2] }]
}

data Awkward { label: Scraps, wording: Scraps, draft: Scraps, typed: Scraps }
type AwkwardLines = List<Awkward> where 1 <= it.size <= 3

fn apostrophes_before(char: Char, text: Str) -> Int {
  chars = text.char_list()
  List.filled_by(chars.size - 1, i => i).count(i => chars[i] == '\'' and chars[i + 1] == char)
}

test "a worksheet's rows come back as they were, but for copies of its own apostrophes" (
  drawn: AwkwardLines,
) {
  lines = Map.of(drawn, line => (cell_of(line.label), line)).values()
  var board = updated(
    Board(),
    lines.map(it => Source { label: cell_of(it.label), text: cell_of(it.wording) }),
  )
  for i, line in lines { set_card(edit board, i, cell_of(line.draft), :drafted) }

  // A volunteer types a translation, or copies a cell. Some spreadsheets hide a first apostrophe.
  (copied, hides) = (each(none, some(1), some(5)), each(false, true))
  sent = csv.rows(worksheet.write(board, "fr"), ',')[1..]
  var rows: List<List<Text>> = [headings.of_worksheet]
  for i, row in sent {
    var cells = row.map(cell => Text(cell))
    for (at, text) in [(0, lines[i].label), (1, lines[i].wording), (5, lines[i].draft)] {
      if hides and starts_with_mark(cells[at], cell_of(text)) { cells[at] = row[at][1..] }
    }

    cells[2] = if copied is some(at) { row[at] } else { cell_of(lines[i].typed) }
    rows.push(cells)
  }

  for i, offer in read(sheet_of(rows), french, board) {
    (wording, draft) = (cell_of(lines[i].wording), cell_of(lines[i].draft))
    expect (offer.label, offer.source, offer.draft) == (cell_of(lines[i].label), wording, draft)
    if copied is some(at) {
      expect offer.translation == if at == 1 { wording } else { draft }
      continue
    }

    typed = cell_of(lines[i].typed)
    expect offer.translation.replace("'", "") == typed.replace("'", "")
    for char in typed.char_list() {
      is_marked = apostrophes_before(char, sent[i][1]) > apostrophes_before(char, wording)
        or apostrophes_before(char, sent[i][5]) > apostrophes_before(char, draft)
      expect is_marked
        or apostrophes_before(char, offer.translation) == apostrophes_before(char, typed)
    }
  }
}

fn starts_with_mark(cell: Str, text: Str) -> Bool {
  apostrophes = ascii_set("'")
  cell.bytes.skip(0, apostrophes) > text.bytes.skip(0, apostrophes)
}

test "labels that differ only by an apostrophe each get their own row" {
  board = updated(Board(), ["-a", "'-a"].map(label => Source { label, text: "Go" }))
  (first, second) = each(("'-a", "''-a"), ("-a", "'-a"))
  file = "label,source,translation\n{first},Go,Va\n{second},Go,Allez"
  expect read(file, french, board).map(offer => offer.label) == ["-a", "'-a"]
}

test "a hidden apostrophe doesn't cost a row its own, though its string has changed since" {
  sent = updated(Board(), [Source { label: "a", text: "'+' to zoom" }])
  (label, text) = each(("b", "'+' to zoom"), ("a", "Pinch to zoom"))
  file = "label,source,translation\na,'+' to zoom,'+' pour zoomer"
  expect read(file, french, updated(sent, [Source { label, text }]))
    == [Offer { label: "a", source: "'+' to zoom", translation: "'+' pour zoomer" }]
}

test "whatever its cells hold, a translation loses nothing but apostrophes" (
  source: Text,
  draft: Text,
  typed: Text,
) {
  translation = "{each("'", "")}{typed}{each(",'", "")}"
  file = sheet_of([headings.of_worksheet, ["a", source, translation, "", "", draft]])
  expect read(file, french, Board())[0].translation.replace("'", "") == translation.replace("'", "")
}

test "a wording that has gained an apostrophe of its own is another wording" {
  board = updated(Board(), [Source { label: "a", text: "'Tis Jo's" }])
  expect read("label,source,translation\na,Tis Jo's,Va", french, board)[0].source == "Tis Jo's"
}

test "a sheet whose apostrophes were hidden reads the same once its drafts have been replaced" {
  var board = updated(Board(), [Source { label: "a", text: "'+' to zoom" }])
  set_card(edit board, 0, "'+' pour zoomer", :drafted)
  file = sheet_of([
    headings.of_worksheet,
    ["a", "'+' to zoom", "'+' pour agrandir", "", "", "'+' pour zoomer"],
  ])
  first = read(file, french, board)
  _ = bring_back(edit board, first)
  expect board.entries[0].card("fr").text == "'+' pour agrandir"
  expect read(file, french, board) == first
}
