import ./card { Earlier }
import ./helpers { french, german, set_card, strings }
import ./styles { Style }
import ./update { updated }

test "Review all goes on past a draft that has a problem" {
  var board = Board { entries: strings("a=Yes b=%s c=No").map(source => Entry(source)) }
  for edit entry in board.entries { entry.write("fr", "Texte") }
  board.review_all("fr", copy board.entries)
  expect board.entries.map(entry => entry.card("fr").stage) == [:reviewed, :drafted, :reviewed]
}

fn setup_of(codes: Str) -> Setup {
  Setup { languages: codes.words().list().map(code => Language { code, name: code }) }
}

// The lanes once a dialog that showed `shown` is saved onto a board that has `now`.
fn lanes_after(shown: Str, edited: Str, now: Str) -> Text {
  var board = Board { languages: setup_of(now).languages }
  board.configure(setup_of(shown), setup_of(edited))
  board.languages.map(language => language.code).join(" ")
}

test lanes_after {
  "fr de", "de uk fr", "fr de"    => "de uk fr"
  "fr de", "de fr", "fr de pl"    => "de fr pl"
  "fr de", "fr uk", "fr de pl"    => "fr pl uk"
  "fr de", "fr de pl", "fr de pl" => "fr de pl"
  "fr de", "fr de uk", "de"       => "de uk"
  "fr de", "fr de uk", "de fr"    => "de fr uk"
}

fn switching(style: Style, is_on: Bool) -> Edits {
  Edits { switched: Map.of([style], it => (it, is_on)) }
}

test "a new choice sends back the cards that it breaks, even kept ones, and going back reviews none" {
  var board = updated(Board(), strings("a=Hi[player] c=Bye[player]"))
  set_card(edit board, 0, "Salut[player]", :reviewed)
  set_card(edit board, 0, "Hallo", :reviewed, language: german)
  set_card(edit board, 1, "Adieu", :reviewed)
  board = updated(board, strings("a=Hi[player]"))
  board.choose(switching(:square_brackets, true))
  if each(false, true) { board.choose(switching(:square_brackets, false)) }

  board = updated(board, strings("z=Hi[player] c=Bye[player]"))
  expect board.entries[0].card("fr") == Card { stage: :reviewed, text: "Salut[player]" }
  expect board.entries[0].card("de") == Card { stage: :drafted, text: "Hallo" }
  expect board.entries[1].card("fr") == Card { stage: :drafted, text: "Adieu" }
  expect board.exported("fr") == strings("z=Salut[player] c=Bye[player]")
}

test "switching a style off can break a card too" {
  var board = updated(Board(), strings("a=[[b]"))
  board.choose(switching(:square_brackets, true))
  set_card(edit board, 0, "Texte", :reviewed)
  board.choose(switching(:square_brackets, false))
  expect board.entries[0].card("fr") == Card { stage: :drafted, text: "Texte" }
}

test "codes from two tabs can't add up to more than 20" {
  var board = Board()
  board.choose(Edits { added: List.filled_by(20, i => "@{i}") })
  expect board.choose(Edits { added: ["@hero"] }) fails :too_many
  board.choose(Edits { added: ["@hero"], removed: ["@0"] })
  expect board.choice.codes.size == 20
}

const to_passeur = Replacement { find: "batelier", put_in: "passeur" }

// Every string of this file is reviewed as "Le batelier", in French and in German.
fn board_of_bateliers(file: Str) -> Board {
  var board = updated(Board(languages: [french, german]), strings(file))
  for at in 0..board.entries.size {
    for language in [french, german] {
      set_card(edit board, at, "Le batelier", :reviewed, language)
    }
  }

  board
}

fn texts_in(entries: [Entry], code: Str) -> List<Text> {
  entries.map(entry => entry.card(code).text)
}

test "replacing leaves the source, other lanes, and what's kept for removed or blank strings" {
  var board = board_of_bateliers("a=One b=Two c=Three d=batelier")
  board = updated(board, strings("d=batelier c= a=One"))
  shown = board.replace_preview(french, to_passeur)
  expect shown.map(listed => listed.source.label) == ["d", "a"]

  board.replace(french, to_passeur, shown)
  expect texts_in(board.entries, "fr") == ["Le passeur", "Le batelier", "Le passeur"]
  expect texts_in(board.entries, "de") == ["Le batelier", "Le batelier", "Le batelier"]
  expect texts_in(board.shelf, "fr") == ["Le batelier"]
  expect board.sources() == strings("d=batelier c= a=One")
}

test "replacing is refused if another tab has changed what the preview showed" {
  var board = board_of_bateliers("a=One b=Two")
  board = updated(board, strings("a=One b=Two c=Three"))
  shown = board.replace_preview(french, to_passeur)
  id = CardId.of(board.entries[0], french)
  match each("retyped", "moved", "added", "removed", "limited", "styled", "lane") {
    "retyped" => set_card(edit board, 0, "Un batelier", :reviewed)
    "moved" => board.move(id, :drafted)
    "added" => set_card(edit board, 2, "Un batelier", :reviewed)
    "removed" => board = updated(board, strings("a=One c=Three"))
    "limited" => board.annotate(id, 5, "")
    "styled" => board.choose(Edits { added: ["passeur"] })
    else => board.configure(board.setup(), Setup { languages: [german] })
  }

  before = copy board
  expect board.replace(french, to_passeur, shown) fails CardsChanged {}
  expect board == before
}

test "replacing keeps another tab's work on cards that the preview didn't list" {
  var board = board_of_bateliers("a=One")
  board = updated(board, strings("a=One b=Two"))
  shown = board.replace_preview(french, to_passeur)
  set_card(edit board, 1, "Deux", :reviewed)
  set_card(edit board, 0, "Eins", :reviewed, language: german)
  board.replace(french, to_passeur, shown)
  expect texts_in(board.entries, "fr") == ["Le passeur", "Deux"]
  expect texts_in(board.entries, "de") == ["Eins", ""]
}

test "Review all still leaves a translation of an earlier wording after a word is replaced in it" {
  var board = updated(board_of_bateliers("a=Stay"), strings("a=Leave"))
  board.replace(french, to_passeur, board.replace_preview(french, to_passeur))
  board.review_all("fr", copy board.entries)
  expect board.exported("fr") == strings("a=Leave")

  board = updated(board, strings("a=Run"))
  expect board.entries[0].card("fr").earlier
    == Earlier { source: "Stay", translation: "Le passeur" }
}
