import ../card { Earlier }
import ../helpers { french, german, set_card, strings }
import ../update { updated }

const to_passeur = Replacement { find: "batelier", put_in: "passeur" }

// Every string of this file is reviewed as "Le batelier", in French and in German.
fn board_of_bateliers(file: Str) -> Board {
  var board = updated(Board(languages: [french, german]), strings(file))
  for at in 0..board.entries.size {
    for language in [french, german] {
      set_card(edit board, at, "Le batelier", :reviewed, language)
    }
  }

  board
}

fn texts_in(entries: [Entry], code: Str) -> List<Text> {
  entries.map(entry => entry.card(code).text)
}

test "replacing leaves the source, other lanes, and what's kept for removed or blank strings" {
  var board = board_of_bateliers("a=One b=Two c=Three d=batelier")
  board = updated(board, strings("d=batelier c= a=One"))
  shown = board.replace_preview(french, to_passeur)
  expect shown.map(listed => listed.source.label) == ["d", "a"]

  board.replace(french, to_passeur, shown)
  expect texts_in(board.entries, "fr") == ["Le passeur", "Le batelier", "Le passeur"]
  expect texts_in(board.entries, "de") == ["Le batelier", "Le batelier", "Le batelier"]
  expect texts_in(board.shelf, "fr") == ["Le batelier"]
  expect board.sources() == strings("d=batelier c= a=One")
}

test "replacing is refused if another tab has changed what the preview showed" {
  var board = board_of_bateliers("a=One b=Two")
  board = updated(board, strings("a=One b=Two c=Three"))
  shown = board.replace_preview(french, to_passeur)
  id = CardId.of(board.entries[0], french)
  match each("retyped", "moved", "added", "removed", "limited", "styled", "lane") {
    "retyped" => set_card(edit board, 0, "Un batelier", :reviewed)
    "moved" => board.move(id, :drafted)
    "added" => set_card(edit board, 2, "Un batelier", :reviewed)
    "removed" => board = updated(board, strings("a=One c=Three"))
    "limited" => board.annotate(id, 5, "")
    "styled" => board.choose(Edits { added: ["passeur"] })
    else => board.configure(board.setup(), Setup { languages: [german] })
  }

  before = copy board
  expect board.replace(french, to_passeur, shown) fails CardsChanged {}
  expect board == before
}

test "replacing keeps another tab's work on cards that the preview didn't list" {
  var board = board_of_bateliers("a=One")
  board = updated(board, strings("a=One b=Two"))
  shown = board.replace_preview(french, to_passeur)
  set_card(edit board, 1, "Deux", :reviewed)
  set_card(edit board, 0, "Eins", :reviewed, language: german)
  board.replace(french, to_passeur, shown)
  expect texts_in(board.entries, "fr") == ["Le passeur", "Deux"]
  expect texts_in(board.entries, "de") == ["Eins", ""]
}

test "Review all still leaves a translation of an earlier wording after a word is replaced in it" {
  var board = updated(board_of_bateliers("a=Stay"), strings("a=Leave"))
  board.replace(french, to_passeur, board.replace_preview(french, to_passeur))
  board.review_all("fr", copy board.entries)
  expect board.exported("fr") == strings("a=Leave")

  board = updated(board, strings("a=Run"))
  expect board.entries[0].card("fr").earlier
    == Earlier { source: "Stay", translation: "Le passeur" }
}
