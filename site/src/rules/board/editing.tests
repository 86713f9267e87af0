import ../helpers { strings }

test "Review all goes on past a draft that has a problem" {
  var board = Board { entries: strings("a=Yes b=%s c=No").map(source => Entry(source)) }
  for edit entry in board.entries { entry.write("fr", "Texte") }
  board.review_all("fr", copy board.entries)
  expect board.entries.map(entry => entry.card("fr").stage) == [:reviewed, :drafted, :reviewed]
}
