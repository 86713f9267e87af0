import ./board { CardId }
import ./card { Card, Earlier }
import ./helpers { french, german, set_card, strings }

// Each string's French is its text in lower case, and has been seen in the game.
fn finished(text: Str) -> Board {
  var board = updated(Board(), strings(text))
  for at, source in strings(text) { set_card(edit board, at, source.text.lower_ascii(), :seen) }

  board
}

fn news(board: Board) -> List<Text> {
  board.changes.map(change => "{change.kind.name} {change.source.label}")
}

test "only the changed lines come back" {
  board = updated(finished("a=Yes b=No c=Quit d=Gone"), strings("e=New c=Exit z=No a=Yes"))
  expect news(board) == ["added e", "reworded c", "renamed z", "removed d"]
  expect board.entries.map(entry => entry.card("fr")) == [
    Card {},
    Card {
      stage: :drafted,
      text: "quit",
      earlier: Earlier { source: "Quit", translation: "quit" },
    },
    Card { stage: :seen, text: "no" },
    Card { stage: :seen, text: "yes" },
  ]
  expect board.entries[1].card("de") == Card {}
  expect board.exported("fr") == strings("e=New c=Exit z=no a=yes")
}

test "strings that were left out by mistake come back translated" {
  whole = finished("a=Yes b=No")
  board = updated(updated(whole, strings("a=Yes")), strings("a=Yes b=No"))
  expect board.entries == whole.entries and board.shelf.is_empty()
  expect news(board) == ["restored b"]
}

test "a string that returns as a rewording or a rename gets its translations back too" {
  var board =
    updated(updated(finished("a=Yes"), strings("z=Bye")), strings(each("a=Other", "b=Yes")))
  set_card(edit board, 0, "Ja", :drafted, language: german)
  back = updated(board, strings("a=Yes"))
  expect back.entries[0].card("fr") == Card { stage: :seen, text: "yes" }
  expect back.entries[0].card("de").text == "Ja"
  expect back.shelf.is_empty()
}

test "a removed translation stays on the shelf while another has its place" {
  var board = updated(updated(finished("a=Yes"), strings("z=Bye")), strings("a=Other"))
  set_card(edit board, 0, "Autre", :drafted)
  for file in ["a=Yes", "z=Bye", "a=Yes"] { board = updated(board, strings(file)) }
  expect board.entries[0].card("fr").earlier == Earlier { source: "Other", translation: "Autre" }
  expect board.shelf.map(entry => entry.card("fr").text) == ["yes"]

  // It doesn't slip in later, when someone has erased that other on purpose.
  board.move(CardId.of(board.entries[0], french), :untranslated)
  expect updated(board, strings("a=Yes")) == board
}

test "a limit and a note last until a file gives others" {
  limited = updated(finished("a=Yes"), [Source { label: "a", text: "Yes", limit: 2, note: "Tiny" }])
  expect news(limited) == ["limited a"] and limited.entries[0].card("fr").stage == :drafted
  renamed = updated(limited, strings("b=Yes"))
  expect renamed.sources() == [Source { label: "b", text: "Yes", limit: 2, note: "Tiny" }]
}

test "a removed string's limit and note return with it, even as a rename or a rewording" {
  tiny = Source { label: "a", text: "Quit", limit: 4, note: "Tiny button" }
  var board = updated(Board(), [tiny])
  set_card(edit board, 0, each("", "Fin"), :drafted)
  for file in ["z=Bye", each("z=Bye", "b=Quit", "a=Other"), "a=Quit"] {
    board = updated(board, strings(file))
  }

  expect board.sources() == [tiny] and board.shelf.is_empty()
}

test "a reworded string's own limit comes before the one that was kept" {
  var board = updated(Board(), [Source { label: "a", text: "Quit", limit: 4, note: "Tiny" }])
  board = updated(updated(board, strings("z=Bye")), [Source { label: "a", text: "Go", limit: 9 }])
  expect updated(board, strings("a=Quit")).sources()
    == [Source { label: "a", text: "Quit", limit: 9, note: "Tiny" }]
}

test "a limit that's kept by itself doesn't hide a translation that was kept earlier" {
  var board = updated(updated(finished("a=Yes"), strings("z=Bye")), strings("a=Other"))
  set_card(edit board, 0, "Autre", :drafted)
  board = updated(board, [Source { label: "a", text: "Yes", limit: 9 }])
  board.move(CardId.of(board.entries[0], french), :untranslated)
  for file in ["z=Bye", "a=Yes"] { board = updated(board, strings(file)) }
  expect board.entries[0].card("fr").text == "yes" and board.entries[0].source.limit == 9
}

type Pick = Int where 0 <= it <= 5

// With so few labels and texts, most lists have ties.
fn crowded(picks: [(Pick, Pick)]) -> Text {
  Map.of(picks, pick => pick).map((label, text) => "k{label}=T{text}").join(" ")
}

test "among equal texts, as many stay translated as can" (
  first: List<(Pick, Pick)>,
  second: List<(Pick, Pick)>,
  pick: Pick,
) {
  before = finished(crowded(first))
  after = updated(before, strings(crowded(second)))
  had = before.entries.count(entry => entry.source.text == "T{pick}")
  has = after.entries.filter(entry => entry.source.text == "T{pick}")
  expect has.count(entry => entry.exported("fr") == "t{pick}") == min(had, has.size)
}

test "pasting a file again changes nothing" (
  first: List<(Pick, Pick)>,
  second: List<(Pick, Pick)>,
) {
  once = updated(finished(crowded(first)), strings(crowded(second)))
  expect updated(once, strings(crowded(second))) == once
}

// Half of the texts are blank, and no two labels share any other.
fn with_blanks(picks: [(Pick, Pick)]) -> List<Source> {
  Map.of(picks, pick => pick).map((label, text) => Source {
    label: "k{label}",
    text: if text < 3 { "" } else { "T{label}.{text}" },
  })
}

test "where only blank texts are shared, a label that stays keeps its own note, and gives it to none" (
  first: List<(Pick, Pick)>,
  second: List<(Pick, Pick)>,
) {
  (before, after) = (with_blanks(first), with_blanks(second))
  board = updated(Board(), before.map(source => Source { ..source, note: source.label }))
  for source in updated(board, after).sources() {
    if before.any(it => it.label == source.label) {
      expect source.note == source.label
    } else {
      expect not after.any(it => it.label == source.note)
    }
  }
}
