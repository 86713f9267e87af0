import csv
import ../rules/board { Language }
import ../rules/helpers { bring_back, french, joined, set_card }
import ../rules/card { Earlier, Stage }
import ../rules/offers { Offer, preview, take_offers }
import ../rules/source { Source }
import ../rules/update { updated }
import ../sample/sample { sample_board }
import ../rules/styles { first_three }
import ./returned { read }

test "a worksheet has only what's left to do" {
  rows = csv.rows(write(sample_board(), "fr"), ',')
  expect rows.map(row => row[0])
    == ["label", "heron.hello", "otter.lost", "otter.found", "tip.lantern", "tip.fog"]
  expect rows[4][5..]
    == [`Maintenez {button} pour allumer la lanterne.`, `Hold {button} to light the lantern.`]
  expect rows[5] == ["tip.fog", "Ring the bell in thick fog.", "", "36", "", "", ""]
}

test "a source that looks like a formula comes back as it went" {
  text = each("=1+1", "+5 health", "-Hi, @you", "'Tis", "'=x", "007", "One\n\"two\"")
  worksheet = write(updated(Board(), [Source { label: "a", text }]), "fr")
  expect not worksheet.contains(",=")
  expect read(worksheet, french, Board()) == [Offer { label: "a", source: text, translation: "" }]
}

test "a game's own translated file can be read too" {
  file = each("a = Oui\nb = Non", `{"a": "Oui", "b": "Non"}`, "keys,de,fr\na,Ja,Oui\nb,Nein,Non")
  expect read(byte_order_mark.repeat(each(0, 1, 2)) + file, french, Board())
    == [Offer { label: "a", translation: "Oui" }, Offer { label: "b", translation: "Non" }]
}

expect read("Key,Id,English(en),French(fr)\nmenu.quit,1001,Quit,Quitter", french, Board())
  == [Offer { label: "menu.quit", source: "Quit", translation: "Quitter" }]

expect read("keys,en,de,fr\na,Yes,Ja,Oui\nb,No,Nein,No", french, Board()) == [
  Offer { label: "a", source: "Yes", translation: "Oui" },
  Offer { label: "b", source: "No", translation: "No", repeats_game_wording: true },
]

expect read("label,source,translation\ngo,Go,Go", french, Board())
  == [Offer { label: "go", source: "Go", translation: "Go" }]

test "the English lane's own column isn't taken for the wording" {
  english = Language { code: "en", name: "English" }
  expect read("key,{each("en", "English", "English(en)")}\na,Exit", english, Board())
    == [Offer { label: "a", translation: "Exit" }]
  expect read("key,en,original\na,Exit,Sortie", english, Board())
    == [Offer { label: "a", source: "Sortie", translation: "Exit" }]
}

// The first two are blank, and most of the rest need quotes or a mark in a spreadsheet.
const wordings = [
  "", " \n", "OK", "a,b", "\"Hi\"", "One\r\ntwo", "=1+1", "x;-y", "007", " é\t", "'",
]

type Wording = Int where 0 <= it < wordings.size
data Line { wording: Wording, french: Stage, german: Stage, is_reworded: Bool, is_filled_in: Bool }
type Lines = List<Line> where it.size <= 8

fn Line.is_left(self) -> Bool { @wording >= 2 and @french is :untranslated | :drafted }

fn board_of(lines: [Line]) -> Board {
  var entries = List<Entry>()
  for i, line in lines {
    var entry = Entry(Source { label: "{i}", text: wordings[line.wording], limit: 9, note: "n{i}" })
    for (language, stage) in [("fr", line.french), ("de", line.german)] {
      translation = "{language}{i}"
      entry.write(language, translation)
      if line.is_reworded {
        entry.write_outdated(language, Earlier { source: "was{i}", translation })
      }

      if stage == :seen { entry.move(language, :reviewed, first_three) }
      entry.move(language, stage, first_three)
    }

    entries.push(entry)
  }

  Board().with_strings(entries, [])
}

test "any board's worksheet has the lines that are left, as many as its button says" (
  lines: Lines,
) {
  var expected = List<List<Text>>()
  for i, line in lines {
    if not line.is_left() { continue }
    draft = if line.french == :drafted { "fr{i}" } else { "" }
    earlier = if line.is_reworded { "was{i}" } else { "" }
    expected.push(["{i}", wordings[line.wording], "", "9", "n{i}", draft, earlier])
  }

  board = board_of(lines)
  rows = csv.rows(write(board, "fr"), ',')
  expect rows[1..].map(row => row.map(cell => csv.unescape_formula(cell))) == expected
  expect board.tally("fr").to_do() == expected.size
}

test "a worksheet that comes back drafts the lines that were filled in, and no others" (
  lines: Lines,
) {
  sent = board_of(lines)
  var filled = "", expected = copy sent
  for row in csv.rows(write(sent, "fr"), ',') {
    var cells = copy row
    if row[0].to_int() is some(i) and lines[i].is_filled_in { cells[2] = "new{i}" }
    csv.add_exact_row(edit filled, cells, ',')
  }

  for i, line in lines {
    if line.is_left() and line.is_filled_in { set_card(edit expected, i, "new{i}", :drafted) }
  }

  var entries = copy sent.entries
  _ = take_offers(edit entries, "fr", read(filled, french, sent), first_three)
  expect entries == expected.entries
}

// With so few labels and texts, most updates have twins, and labels that pass to other strings.
type Pick = Int where 0 <= it <= 3
type Strings = List<(Pick, Pick)> where it.size <= 5
type Twins = List<(Pick, Bool)> where it.size <= 2

fn sources_of(strings: [(Pick, Pick)]) -> List<Source> {
  Map.of(strings, it => it).map((label, text) => Source { label: "k{label}", text: "T{text}" })
}

fn filled_in(sheet: Str) -> Text {
  var returned = ""
  for i, row in csv.rows(sheet, ',') {
    var cells = copy row
    if i > 0 { cells[2] = "new {row[0]}" }
    csv.add_exact_row(edit returned, cells, ',')
  }

  returned
}

test "a sheet's rows reach the same strings whether it comes back before an update or after" (
  first: Strings,
  second: Strings,
  twins: Twins,
  drafted: Pick,
) {
  // These are reviewed when the sheet goes out, so they have no rows. Some are sent back later.
  finished = List.filled_by(twins.size, i => Source { label: "twin{i}", text: "T{twins[i].0}" })
  var board = updated(Board(), finished + sources_of(first))
  for i, source in board.sources() {
    stage: Stage = if i < twins.size { :reviewed } else { :drafted }
    if i < twins.size + drafted { set_card(edit board, i, "old {source.label}", stage) }
  }

  offers = read(filled_in(write(board, "fr")), french, board)
  for i, (_, is_sent_back) in twins {
    if is_sent_back { set_card(edit board, i, "old twin{i}", :drafted) }
  }

  file = finished + sources_of(second)
  var late = updated(board, file)
  _ = bring_back(edit late, offers)
  _ = bring_back(edit board, offers)
  expect late.entries == updated(board, file).entries
}

expect read("label\tsource\ttranslation\na\t\"Run!\"\t\"Cours !\"", french, Board())
  == [Offer { label: "a", source: `"Run!"`, translation: `"Cours !"` }]

// Texts that are made of these have apostrophes wherever a worksheet might add one of its own.
const scraps = ["'", "-", "'+", "=", "80s", "07", "a", ",", ";", " ", "\n", "\"", "'-a"]

type Scraps = List<u8> where it.size <= 4

// Its last letter keeps it from being blank.
fn cell_of(picks: [u8]) -> Text { joined(scraps, picks) + "é" }

fn sheet_of(rows: [List<Text>]) -> Text {
  var file = ""
  for row in rows { csv.add_exact_row(edit file, row, ',') }
  file
}

test "every cell of a game's own sheet comes in as it was written" (
  label: Scraps,
  wording: Scraps,
  typed: Scraps,
) {
  row: List<Text> = [cell_of(label), cell_of(wording), cell_of(typed) + "!"]
  file = sheet_of([["key", "en", each("fr", "translation")], row])
  expect read(file, french, Board())
    == [Offer { label: row[0], source: row[1], translation: row[2] }]
}

data Awkward { label: Scraps, wording: Scraps, draft: Scraps, typed: Scraps }
type AwkwardLines = List<Awkward> where 1 <= it.size <= 3

fn apostrophes_before(char: Char, text: Str) -> Int {
  chars = text.char_list()
  List.filled_by(chars.size - 1, i => i).count(i => chars[i] == '\'' and chars[i + 1] == char)
}

test "a worksheet's rows come back as they were, but for copies of its own apostrophes" (
  drawn: AwkwardLines,
) {
  lines = Map.of(drawn, line => (cell_of(line.label), line)).values()
  var board = updated(
    Board(),
    lines.map(it => Source { label: cell_of(it.label), text: cell_of(it.wording) }),
  )
  for i, line in lines { set_card(edit board, i, cell_of(line.draft), :drafted) }

  // A volunteer types a translation, or copies a cell. Some spreadsheets hide a first apostrophe.
  (copied, hides) = (each(none, some(1), some(5)), each(false, true))
  sent = csv.rows(write(board, "fr"), ',')[1..]
  var rows: List<List<Text>> = [headings.of_worksheet]
  for i, row in sent {
    var cells = row.map(cell => Text(cell))
    for (at, text) in [(0, lines[i].label), (1, lines[i].wording), (5, lines[i].draft)] {
      if hides and starts_with_mark(cells[at], cell_of(text)) { cells[at] = row[at][1..] }
    }

    cells[2] = if copied is some(at) { row[at] } else { cell_of(lines[i].typed) }
    rows.push(cells)
  }

  for i, offer in read(sheet_of(rows), french, board) {
    (wording, draft) = (cell_of(lines[i].wording), cell_of(lines[i].draft))
    expect (offer.label, offer.source, offer.draft) == (cell_of(lines[i].label), wording, draft)
    if copied is some(at) {
      expect offer.translation == if at == 1 { wording } else { draft }
      continue
    }

    typed = cell_of(lines[i].typed)
    expect offer.translation.replace("'", "") == typed.replace("'", "")
    for char in typed.char_list() {
      is_marked = apostrophes_before(char, sent[i][1]) > apostrophes_before(char, wording)
        or apostrophes_before(char, sent[i][5]) > apostrophes_before(char, draft)
      expect is_marked
        or apostrophes_before(char, offer.translation) == apostrophes_before(char, typed)
    }
  }
}

fn starts_with_mark(cell: Str, text: Str) -> Bool {
  apostrophes = ascii_set("'")
  cell.bytes.skip(0, apostrophes) > text.bytes.skip(0, apostrophes)
}

test "labels that differ only by an apostrophe each get their own row" {
  board = updated(Board(), ["-a", "'-a"].map(label => Source { label, text: "Go" }))
  (first, second) = each(("'-a", "''-a"), ("-a", "'-a"))
  file = "label,source,translation\n{first},Go,Va\n{second},Go,Allez"
  expect read(file, french, board).map(offer => offer.label) == ["-a", "'-a"]
}

test "a hidden apostrophe doesn't cost a row its own, though its string has changed since" {
  sent = updated(Board(), [Source { label: "a", text: "'+' to zoom" }])
  (label, text) = each(("b", "'+' to zoom"), ("a", "Pinch to zoom"))
  file = "label,source,translation\na,'+' to zoom,'+' pour zoomer"
  expect read(file, french, updated(sent, [Source { label, text }]))
    == [Offer { label: "a", source: "'+' to zoom", translation: "'+' pour zoomer" }]
}

test "whatever its cells hold, a translation loses nothing but apostrophes" (
  source: Text,
  draft: Text,
  typed: Text,
) {
  translation = "{each("'", "")}{typed}{each(",'", "")}"
  file = sheet_of([headings.of_worksheet, ["a", source, translation, "", "", draft]])
  expect read(file, french, Board())[0].translation.replace("'", "") == translation.replace("'", "")
}

test "a wording that has gained an apostrophe of its own is another wording" {
  board = updated(Board(), [Source { label: "a", text: "'Tis Jo's" }])
  expect read("label,source,translation\na,Tis Jo's,Va", french, board)[0].source == "Tis Jo's"
}

test "an export that comes back untranslated drafts nothing, whatever spaces its originals have" {
  board = updated(Board(), [Source { label: "a", text: each(" Go", "Go ", "\tGo", "\u{3000}Go") }])
  file = formats.write(board.exported("fr"), each(formats.Format.all))
  expect preview(board.entries, "fr", read(file, french, board), first_three).outcomes
    == [:untranslated]
}

test "a sheet whose apostrophes were hidden reads the same once its drafts have been replaced" {
  var board = updated(Board(), [Source { label: "a", text: "'+' to zoom" }])
  set_card(edit board, 0, "'+' pour zoomer", :drafted)
  file = sheet_of([
    headings.of_worksheet,
    ["a", "'+' to zoom", "'+' pour agrandir", "", "", "'+' pour zoomer"],
  ])
  first = read(file, french, board)
  _ = bring_back(edit board, first)
  expect board.entries[0].card("fr").text == "'+' pour agrandir"
  expect read(file, french, board) == first
}
