import ./helpers { french, set_card, strings }
import ./update { updated }

test "the closest translated strings are suggested, but never the card itself" {
  var board = updated(
    Board(),
    strings("a=Open-the-door b=Shut-the-door c=OPEN-the-door! d=The-end e=Open-the-door"),
  )
  for at in 0..4 { set_card(edit board, at, "Texte", :drafted) }
  id = CardId.of(board.entries[0], french)
  expect suggestions(board, id).map(it => it.label) == ["c", "b"]
}

// What's suggested for a string that was removed, and has come back as another's rewording.
fn suggested_on_return(text: Str, twins: Int) -> List<Text> {
  others = List.filled_by(twins, i => "twin{i}={text}").join(" ")
  var board = updated(Board(), strings("a={text} {others}"))
  for at, source in board.sources() { set_card(edit board, at, "For {source.label}", :drafted) }
  board = updated(updated(board, strings(others)), strings("a=Other {others}"))
  set_card(edit board, 0, "Autre", :drafted)
  board = updated(board, strings("a={text} {others}"))
  suggestions(board, CardId.of(board.entries[0], french)).map(it => it.translation)
}

expect suggested_on_return("Back", 3).has("For a")

test "a string's own removed translation comes first, whatever its text and its twins" {
  expect suggested_on_return(each("Back", "Go-back", "?!", `{}`), each(0..6)).first() == "For a"
}
