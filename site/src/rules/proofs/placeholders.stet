// Lemmas about the steps of the grammar's reader.
part of placeholders

proof fn is_whole_characters(text: Str, at: Int, end: Int, choice: Choice) {
  require grammar.is_placeholder(text, at, end, choice)
  claim text.is_boundary(at) and text.is_boundary(end)

  prove every code in choice.codes {
    if appears_at(text, code, at) { text.is_boundary(at) and text.is_boundary(at + code.size) }
  } by {
    utf8_match(text, code, at)
  }
}

spec fn is_in_a_placeholder(text: [u8], at: Int, name: [u8], choice: Choice) -> Bool {
  any found in grammar.placeholders_from(text, at, choice) { found.contains(name) }
}

proof fn meets_name(text: [u8], at: Int, name: [u8], name_at: Int, choice: Choice) {
  require keeps_braces_whole(choice)
  require is_name_in_braces(name) and appears_at(text, name, name_at) and 0 <= at <= name_at
  decreases text.size - at
  claim is_in_a_placeholder(text, at, name, choice)

  end = grammar.step_end(text, at, choice)
  if end <= name_at {
    meets_name(text, end, name, name_at, choice)
  } else {
    // Only braces or a tag can take the name's "{", and neither can end inside the name.
    prove grammar.is_placeholder(text, at, end, choice) and end >= name_at + name.size
  }
}

proof fn quotes_the_text(text: [u8], at: Int, name: [u8], choice: Choice) {
  decreases text.size - at
  claim if is_in_a_placeholder(text, at, name, choice) { text.contains(name) }

  if 0 <= at < text.size {
    quotes_the_text(text, grammar.step_end(text, at, choice), name, choice)
  }
}
