import ./board { Language }
import ./helpers { strings }
import ./update { updated }

test "the closest translated strings are suggested, but never the card itself" {
  var board = updated(
    Board {},
    strings("a=Open-the-door b=Shut-the-door c=OPEN-the-door! d=The-end e=Open-the-door"),
  )
  for edit entry in board.entries[..4] { entry.write("fr", "Texte") }
  id = CardId.of(board.entries[0], Language { code: "fr", name: "French" })
  expect suggestions(board, id).map(entry => entry.source.label) == ["c", "b"]
}
