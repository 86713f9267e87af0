import ./board { Language, editable }
import ./helpers { strings }
import ./update { updated }

const french = Language { code: "fr", name: "French" }

test "the closest translated strings are suggested, but never the card itself" {
  var board = updated(
    Board(),
    strings("a=Open-the-door b=Shut-the-door c=OPEN-the-door! d=The-end e=Open-the-door"),
  )
  for edit entry in editable(edit board)[..4] { entry.write("fr", "Texte") }
  id = CardId.of(board.entries[0], french)
  expect suggestions(board, id).map(it => it.label) == ["c", "b"]
}

// What's suggested for a string that was removed, and has come back as another's rewording.
fn suggested_on_return(text: Str, twins: Int) -> List<Text> {
  others = List.filled_by(twins, i => "twin{i}={text}").join(" ")
  var board = updated(Board(), strings("a={text} {others}"))
  for edit entry in editable(edit board) { entry.write("fr", "For {entry.source.label}") }
  board = updated(updated(board, strings(others)), strings("a=Other {others}"))
  editable(edit board)[0].write("fr", "Autre")
  board = updated(board, strings("a={text} {others}"))
  suggestions(board, CardId.of(board.entries[0], french)).map(it => it.translation)
}

expect suggested_on_return("Back", 3).has("For a")

test "a string's own removed translation comes first, whatever its text and its twins" {
  expect suggested_on_return(each("Back", "Go-back", "?!", `{}`), each(0..6)).first() == "For a"
}
