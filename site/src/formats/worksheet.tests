import csv
import ../rules/helpers { bring_back, french, set_card }
import ../rules/card { Earlier, Stage }
import ../rules/offers { Offer, take_offers }
import ../rules/source { Source }
import ../rules/update { updated }
import ../sample/sample { sample_board }
import ../rules/styles { first_three }
import ./returned { read }

test "a worksheet has only what's left to do" {
  rows = csv.rows(write(sample_board(), "fr"), ',')
  expect rows.map(row => row[0])
    == ["label", "heron.hello", "otter.lost", "otter.found", "tip.lantern", "tip.fog"]
  expect rows[4][5..]
    == [`Maintenez {button} pour allumer la lanterne.`, `Hold {button} to light the lantern.`]
  expect rows[5] == ["tip.fog", "Ring the bell in thick fog.", "", "36", "", "", ""]
}

test "a source that looks like a formula comes back as it went" {
  text = each("=1+1", "+5 health", "-Hi, @you", "'Tis", "'=x", "007", "One\n\"two\"")
  worksheet = write(updated(Board(), [Source { label: "a", text }]), "fr")
  expect not worksheet.contains(",=")
  expect read(worksheet, french, Board()) == [Offer { label: "a", source: text, translation: "" }]
}

// The first two are blank, and most of the rest need quotes or a mark in a spreadsheet.
const wordings = [
  "", " \n", "OK", "a,b", "\"Hi\"", "One\r\ntwo", "=1+1", "x;-y", "007", " é\t", "'",
]

type Wording = Int where 0 <= it < wordings.size
data Line { wording: Wording, french: Stage, german: Stage, is_reworded: Bool, is_filled_in: Bool }
type Lines = List<Line> where it.size <= 8

fn Line.is_left(self) -> Bool { @wording >= 2 and @french is :untranslated | :drafted }

fn board_of(lines: [Line]) -> Board {
  var entries = List<Entry>()
  for i, line in lines {
    var entry = Entry(Source { label: "{i}", text: wordings[line.wording], limit: 9, note: "n{i}" })
    for (language, stage) in [("fr", line.french), ("de", line.german)] {
      translation = "{language}{i}"
      entry.write(language, translation)
      if line.is_reworded {
        entry.write_outdated(language, Earlier { source: "was{i}", translation })
      }

      if stage == :seen { entry.move(language, :reviewed, first_three) }
      entry.move(language, stage, first_three)
    }

    entries.push(entry)
  }

  Board().with_strings(entries, [])
}

test "any board's worksheet has the lines that are left, as many as its button says" (
  lines: Lines,
) {
  var expected = List<List<Text>>()
  for i, line in lines {
    if not line.is_left() { continue }
    draft = if line.french == :drafted { "fr{i}" } else { "" }
    earlier = if line.is_reworded { "was{i}" } else { "" }
    expected.push(["{i}", wordings[line.wording], "", "9", "n{i}", draft, earlier])
  }

  board = board_of(lines)
  rows = csv.rows(write(board, "fr"), ',')
  expect rows[1..].map(row => row.map(cell => csv.unescape_formula(cell))) == expected
  expect board.tally("fr").to_do() == expected.size
}

test "a worksheet that comes back drafts the lines that were filled in, and no others" (
  lines: Lines,
) {
  sent = board_of(lines)
  var filled = "", expected = copy sent
  for row in csv.rows(write(sent, "fr"), ',') {
    var cells = copy row
    if row[0].to_int() is some(i) and lines[i].is_filled_in { cells[2] = "new{i}" }
    csv.add_exact_row(edit filled, cells, ',')
  }

  for i, line in lines {
    if line.is_left() and line.is_filled_in { set_card(edit expected, i, "new{i}", :drafted) }
  }

  var entries = copy sent.entries
  _ = take_offers(edit entries, "fr", read(filled, french, sent), first_three)
  expect entries == expected.entries
}

// With so few labels and texts, most updates have twins, and labels that pass to other strings.
type Pick = Int where 0 <= it <= 3
type Strings = List<(Pick, Pick)> where it.size <= 5
type Twins = List<(Pick, Bool)> where it.size <= 2

fn sources_of(strings: [(Pick, Pick)]) -> List<Source> {
  Map.of(strings, it => it).map((label, text) => Source { label: "k{label}", text: "T{text}" })
}

fn filled_in(sheet: Str) -> Text {
  var returned = ""
  for i, row in csv.rows(sheet, ',') {
    var cells = copy row
    if i > 0 { cells[2] = "new {row[0]}" }
    csv.add_exact_row(edit returned, cells, ',')
  }

  returned
}

test "a sheet's rows reach the same strings whether it comes back before an update or after" (
  first: Strings,
  second: Strings,
  twins: Twins,
  drafted: Pick,
) {
  // These are reviewed when the sheet goes out, so they have no rows. Some are sent back later.
  finished = List.filled_by(twins.size, i => Source { label: "twin{i}", text: "T{twins[i].0}" })
  var board = updated(Board(), finished + sources_of(first))
  for i, source in board.sources() {
    stage: Stage = if i < twins.size { :reviewed } else { :drafted }
    if i < twins.size + drafted { set_card(edit board, i, "old {source.label}", stage) }
  }

  offers = read(filled_in(write(board, "fr")), french, board)
  for i, (_, is_sent_back) in twins {
    if is_sent_back { set_card(edit board, i, "old twin{i}", :drafted) }
  }

  file = finished + sources_of(second)
  var late = updated(board, file)
  _ = bring_back(edit late, offers)
  _ = bring_back(edit board, offers)
  expect late.entries == updated(board, file).entries
}
