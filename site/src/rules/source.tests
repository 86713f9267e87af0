test "every problem is reported" {
  source = Source { label: "hello", text: `Hi {name}`, limit: 10 }
  expect source.problems(`{name}, yo`).is_empty()
  expect source.problems(`{name}, yo!`) == [:too_long(1)]
  expect source.problems(`Salut {nom}!`)
    == [:wrong_placeholders([`{name}`], [`{nom}`]), :too_long(2)]
  expect source.problems(" \u{3000}\n") == [:blank]
}

test "an accent or an emoji counts as it looks" {
  expect length("Cafe\u{301}") == 4
  expect length("\u{1f1eb}\u{1f1f7}") == 1
}
