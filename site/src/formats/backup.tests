import ../rules/styles { Edits, Style }
import ../sample/sample { sample_board }

expect read(write(sample_board())) == sample_board()

test "an older backup that has no problems opens as it was" {
  (file, version) = (write(sample_board()), `"stet_version": 3,`)
  older = file.replace(version, each("", `"stet_version": 2,`))
  expect file.contains(version) and read(older) == sample_board()
}

test "other files aren't backups" { expect read(each("", `{}`, `{"menu.quit": "Quit"}`)) is none }

test "a backup that was edited to break a rule is refused" {
  (good, bad) = each(
    ("Tarif : %d", "Tarif : %s"),
    ("Épuisé", "Épuisé pour ce soir"),
    ("menu.quit", "menu.start"),
    (`"code": "de"`, `"code": "fr"`),
  )
  expect read(write(sample_board()).replace(good, bad)) is none
}

test "a backup has the choice of placeholders" (switched: Map<Style, Bool>) {
  var board = sample_board()
  board.choose(Edits { switched, added: ["@hero", `"\é`] })
  expect read(write(board)) == board
}

test "a backup whose choice was edited to break a rule is refused" {
  var board = sample_board()
  board.choose(Edits { added: ["@hero"] })
  too_many = List.filled_by(21, i => "\"@{i}\"").join(",")
  bad = each(Text(`""`), `"@ hero"`, "\"{"x".repeat(31)}\"", too_many, `"Tarif"`)
  expect read(write(board).replace(`"@hero"`, bad)) is none
}
