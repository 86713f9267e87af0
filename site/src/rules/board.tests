import ./helpers { strings }
import ./styles { Style }
import ./update { updated }

// Lets the tests of other files set cards up directly.
pub fn editable(board: Board) -> edit List<Entry> { board.entries }

test "Review all goes on past a draft that has a problem" {
  var board = Board { entries: strings("a=Yes b=%s c=No").map(source => Entry(source)) }
  for edit entry in board.entries { entry.write("fr", "Texte") }
  board.review_all("fr", copy board.entries)
  expect board.entries.map(entry => entry.card("fr").stage) == [:reviewed, :drafted, :reviewed]
}

fn setup_of(codes: Str) -> Setup {
  Setup { languages: codes.words().list().map(code => Language { code, name: code }) }
}

// The lanes once a dialog that showed `shown` is saved onto a board that has `now`.
fn lanes_after(shown: Str, edited: Str, now: Str) -> Text {
  var board = Board { languages: setup_of(now).languages }
  board.configure(setup_of(shown), setup_of(edited))
  board.languages.map(language => language.code).join(" ")
}

test lanes_after {
  "fr de", "de uk fr", "fr de"    => "de uk fr"
  "fr de", "de fr", "fr de pl"    => "de fr pl"
  "fr de", "fr uk", "fr de pl"    => "fr pl uk"
  "fr de", "fr de pl", "fr de pl" => "fr de pl"
  "fr de", "fr de uk", "de"       => "de uk"
  "fr de", "fr de uk", "de fr"    => "de fr uk"
}

fn switching(style: Style, is_on: Bool) -> Edits {
  Edits { switched: Map.of([style], it => (it, is_on)) }
}

fn review(edit board: Board, at: Int, code: Str, text: Str) {
  board.save(CardId.of(board.entries[at], Language { code, name: code }), text, :reviewed)
}

test "a new choice sends back the cards that it breaks, even kept ones, and going back reviews none" {
  var board = updated(Board(), strings("a=Hi[player] c=Bye[player]"))
  review(edit board, 0, "fr", "Salut[player]")
  review(edit board, 0, "pl", "Cześć")
  review(edit board, 1, "fr", "Adieu")
  board = updated(board, strings("a=Hi[player]"))
  board.choose(switching(:square_brackets, true))
  if each(false, true) { board.choose(switching(:square_brackets, false)) }

  board = updated(board, strings("z=Hi[player] c=Bye[player]"))
  expect board.entries[0].card("fr") == Card { stage: :reviewed, text: "Salut[player]" }
  expect board.entries[0].card("pl") == Card { stage: :drafted, text: "Cześć" }
  expect board.entries[1].card("fr") == Card { stage: :drafted, text: "Adieu" }
  expect board.exported("fr") == strings("z=Salut[player] c=Bye[player]")
}

test "switching a style off can break a card too" {
  var board = updated(Board(), strings("a=[[b]"))
  board.choose(switching(:square_brackets, true))
  review(edit board, 0, "fr", "Texte")
  board.choose(switching(:square_brackets, false))
  expect board.entries[0].card("fr") == Card { stage: :drafted, text: "Texte" }
}

test "codes from two tabs can't add up to more than 20" {
  var board = Board()
  board.choose(Edits { added: List.filled_by(20, i => "@{i}") })
  expect board.choose(Edits { added: ["@hero"] }) fails :too_many
  board.choose(Edits { added: ["@hero"], removed: ["@0"] })
  expect board.choice.codes.size == 20
}
