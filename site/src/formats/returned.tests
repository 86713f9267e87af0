import ../rules/helpers { french }
import ../rules/offers { preview }
import ../rules/styles { first_three }
import ../rules/update { updated }
import ./spelling { Format, Spelling }

test "a game's own translated file can be read too" {
  file = each("a = Oui\nb = Non", `{"a": "Oui", "b": "Non"}`, "keys,de,fr\na,Ja,Oui\nb,Nein,Non")
  expect read(byte_order_mark.repeat(each(0, 1, 2)) + file, french, Board())
    == [Offer { label: "a", translation: "Oui" }, Offer { label: "b", translation: "Non" }]
}

expect read("Key,Id,English(en),French(fr)\nmenu.quit,1001,Quit,Quitter", french, Board())
  == [Offer { label: "menu.quit", source: "Quit", translation: "Quitter" }]

expect read("keys,en,de,fr\na,Yes,Ja,Oui\nb,No,Nein,No", french, Board()) == [
  Offer { label: "a", source: "Yes", translation: "Oui" },
  Offer { label: "b", source: "No", translation: "No", repeats_game_wording: true },
]

expect read("label,source,translation\ngo,Go,Go", french, Board())
  == [Offer { label: "go", source: "Go", translation: "Go" }]

test "the English lane's own column isn't taken for the wording" {
  english = Language { code: "en", name: "English" }
  expect read("key,{each("en", "English", "English(en)")}\na,Exit", english, Board())
    == [Offer { label: "a", translation: "Exit" }]
  expect read("key,en,original\na,Exit,Sortie", english, Board())
    == [Offer { label: "a", source: "Sortie", translation: "Exit" }]
}

expect read("label\tsource\ttranslation\na\t\"Run!\"\t\"Cours !\"", french, Board())
  == [Offer { label: "a", source: `"Run!"`, translation: `"Cours !"` }]

test "an export that comes back untranslated drafts nothing, whatever spaces its originals have" {
  board = updated(Board(), [Source { label: "a", text: each(" Go", "Go ", "\tGo", "\u{3000}Go") }])
  spelling = Spelling { format: each(Format.all), backslashes: :sparing }
  file = formats.write_export(board.exported("fr"), spelling).text
  expect preview(board.entries, "fr", read(file, french, board), first_three).outcomes
    == [:untranslated]
}
