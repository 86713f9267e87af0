import ../helpers { german, set_card, strings }
import ../styles { Style }
import ../update { updated }

fn switching(style: Style, is_on: Bool) -> Edits {
  Edits { switched: Map.of([style], it => (it, is_on)) }
}

test "a new choice sends back the cards that it breaks, even kept ones, and going back reviews none" {
  var board = updated(Board(), strings("a=Hi[player] c=Bye[player]"))
  set_card(edit board, 0, "Salut[player]", :reviewed)
  set_card(edit board, 0, "Hallo", :reviewed, language: german)
  set_card(edit board, 1, "Adieu", :reviewed)
  board = updated(board, strings("a=Hi[player]"))
  board.choose(switching(:square_brackets, true))
  if each(false, true) { board.choose(switching(:square_brackets, false)) }

  board = updated(board, strings("z=Hi[player] c=Bye[player]"))
  expect board.entries[0].card("fr") == Card { stage: :reviewed, text: "Salut[player]" }
  expect board.entries[0].card("de") == Card { stage: :drafted, text: "Hallo" }
  expect board.entries[1].card("fr") == Card { stage: :drafted, text: "Adieu" }
  expect board.exported("fr") == strings("z=Salut[player] c=Bye[player]")
}

test "switching a style off can break a card too" {
  var board = updated(Board(), strings("a=[[b]"))
  board.choose(switching(:square_brackets, true))
  set_card(edit board, 0, "Texte", :reviewed)
  board.choose(switching(:square_brackets, false))
  expect board.entries[0].card("fr") == Card { stage: :drafted, text: "Texte" }
}

test "codes from two tabs can't add up to more than 20" {
  var board = Board()
  board.choose(Edits { added: List.filled_by(20, i => "@{i}") })
  expect board.choose(Edits { added: ["@hero"] }) fails :too_many
  board.choose(Edits { added: ["@hero"], removed: ["@0"] })
  expect board.choice.codes.size == 20
}
