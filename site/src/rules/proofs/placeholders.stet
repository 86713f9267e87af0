// Lemmas that tie the pieces of a text to the steps of the grammar's reader.
part of placeholders

// Whether `found` has all that a reader meets before `end`.
spec fn accounts_for(found: [Piece], text: [u8], end: Int) -> Bool {
  0 <= end <= text.size
    and found.flat_map(piece => piece.text.bytes) == text[..end]
    and placeholders_among(found) + grammar.placeholders_from(text, end)
      == grammar.placeholders_from(text, 0)
    and every sign: u8 {
      strays_among(found, sign) + grammar.strays_from(text, end, sign)
        == grammar.strays_from(text, 0, sign)
    }
}

// Whether a reader's steps lead from `at` to `end`, and take no placeholder.
spec fn is_words(text: [u8], at: Int, end: Int) -> Bool {
  decreases text.size - at
  claim if result { 0 <= at <= end <= text.size }

  if not (0 <= at < end <= text.size) { return 0 <= at <= text.size and at == end }
  next = grammar.step_end(text, at)
  not grammar.is_placeholder(text, at, next) and is_words(text, next, end)
}

proof fn words_go_on(text: [u8], at: Int, end: Int) {
  require is_words(text, at, end) and end < text.size
  require not grammar.is_placeholder(text, end, grammar.step_end(text, end))
  decreases text.size - at
  claim is_words(text, at, grammar.step_end(text, end))

  if at < end { words_go_on(text, grammar.step_end(text, at), end) }
}

proof fn reads_words(text: [u8], at: Int, end: Int) {
  require is_words(text, at, end)
  decreases text.size - at
  claim grammar.placeholders_from(text, at) == grammar.placeholders_from(text, end)
  claim every sign: u8 {
    grammar.strays_from(text, at, sign)
      == strays_in(text[at..end], sign) + grammar.strays_from(text, end, sign)
  }

  if at < end {
    drops_one_pair(text[at..end])
    reads_words(text, grammar.step_end(text, at), end)
  }
}

// `replace` pairs up percent signs from the left, just as the reader does.
proof fn drops_one_pair(words: [u8]) {
  require words.size > 0
  claim words.replace("%%", "")
    == if words[0] == '%' and words.get(1) == '%' {
      words[2..].replace("%%", "")
    } else {
      [words[0]] + words[1..].replace("%%", "")
    }
}

proof fn added_words(found: [Piece], text: [u8], at: Int, end: Int) {
  require has_just_added(found, text, at, end) and not found[found.size - 1].is_placeholder
  require is_words(text, at, end)
  claim accounts_for(found, text, end)

  reads_words(text, at, end)
}

proof fn added_placeholder(found: [Piece], text: [u8], at: Int, end: Int) {
  require has_just_added(found, text, at, end) and found[found.size - 1].is_placeholder
  require grammar.is_placeholder(text, at, end) and end == grammar.step_end(text, at)
  claim accounts_for(found, text, end)
}

spec fn has_just_added(found: [Piece], text: [u8], at: Int, end: Int) -> Bool {
  found.size > 0
    and accounts_for(found[..found.size - 1], text, at)
    and at < end <= text.size
    and found[found.size - 1].text.bytes == text[at..end]
}

spec fn without_pairs(words: [Piece]) -> [u8] {
  words.map(piece => piece.text.replace("%%", "")).join("")
}

proof fn counts_joined(words: [Piece], sign: u8) {
  claim without_pairs(words).count(byte => byte == sign)
    == words.sum(piece => strays_in(piece.text, sign))

  if words.size > 0 { counts_joined(words[..words.size - 1], sign) }
}

spec fn unwrapped(found: [u8]) -> [u8] {
  if found.first() is some('<' | '[') { found[1..] } else { found }
}

// A code that's read again by itself is found whole, so `has_code` needn't tell it from a tag.
proof fn unwrapping_shows_code(found: [u8], opener: u8) {
  require grammar.is_placeholder(found, 0, found.size)
  claim grammar.is_or_holds_code(found, opener) == grammar.has_opener(unwrapped(found), opener)
}

spec fn is_in_a_placeholder(text: [u8], at: Int, name: [u8]) -> Bool {
  any found in grammar.placeholders_from(text, at) { found.contains(name) }
}

proof fn meets_name(text: [u8], at: Int, name: [u8], name_at: Int) {
  require is_name_in_braces(name) and appears_at(text, name, name_at) and 0 <= at <= name_at
  decreases text.size - at
  claim is_in_a_placeholder(text, at, name)

  end = grammar.step_end(text, at)
  if end <= name_at {
    meets_name(text, end, name, name_at)
  } else {
    // Only braces or a tag can take the name's "{", and neither can end inside the name.
    prove grammar.is_placeholder(text, at, end) and end >= name_at + name.size
  }
}

proof fn quotes_the_text(text: [u8], at: Int, name: [u8]) {
  decreases text.size - at
  claim if is_in_a_placeholder(text, at, name) { text.contains(name) }

  if 0 <= at < text.size { quotes_the_text(text, grammar.step_end(text, at), name) }
}
