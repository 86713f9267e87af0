fn numbered_codes(count: Int) -> List<Code> { List.filled_by(count, i => "@{i}") }

test "a code with white space, a long one and a 21st are refused" {
  var edits = Edits {}
  expect edits.add_code(first_three, "") fails :empty
  for typed in ["@ hero", "@hero ", "@\thero", "@\u{a0}hero", "@\u{3000}hero"] {
    expect edits.add_code(first_three, typed) fails :has_white_space
  }

  expect edits.add_code(first_three, "x".repeat(31)) fails :too_long
  expect edits.add_code(Choice { codes: numbered_codes(20) }, "@hero") fails :too_many
  expect edits == Edits {}
}

test "a 20th code of 30 characters is taken, and listed once" {
  saved = Choice { codes: numbered_codes(19) }
  typed = each("x", "é", "e\u{301}").repeat(30)
  var edits = Edits {}
  for _ in 0..2 { edits.add_code(saved, typed) }
  expect saved.edited(edits).codes == saved.codes + [typed]
}

test "what's changed and then put back doesn't undo another tab's work" {
  saved = Choice { codes: ["@a"] }
  var edits = Edits {}
  for is_on in [true, false] { edits.switch(saved, :numbered, is_on) }
  edits.remove_code(saved, "@a")
  for typed in ["@a", "@b"] { edits.add_code(saved, typed) }
  edits.remove_code(saved, "@b")

  elsewhere = Choice { styles: Set.of([:numbered]), codes: ["@b"] }
  expect elsewhere.edited(edits) == elsewhere
}

test "edits are made to the choice as it now stands" {
  saved = Choice { codes: ["@a", "@b"] }
  var edits = Edits {}
  edits.switch(saved, :dollar_names, true)
  edits.switch(saved, :tags, false)
  edits.remove_code(saved, "@a")
  for typed in ["@c", "@d"] { edits.add_code(saved, typed) }

  elsewhere = Choice { styles: Set.of([:printf, :tags, :numbered]), codes: ["@a", "@e", "@c"] }
  expect elsewhere.edited(edits)
    == Choice { styles: Set.of([:printf, :numbered, :dollar_names]), codes: ["@e", "@c", "@d"] }
}
