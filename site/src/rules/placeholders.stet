// Finds the parts of a string that the game fills in or acts on, which a translation has to keep.
import ./grammar
import ./styles { Choice, Style, has_white_space }

part proofs/placeholders

// Only these count as tags, since "[sighs]" and "<empty>" are words to translate.
const tag_names = [
  "a", "b", "br", "center", "color", "em", "font", "i", "img", "link", "rainbow", "s", "shake",
  "size", "span", "sprite", "strong", "style", "sub", "sup", "u", "url", "wave",
]

const openers = ascii_set(`{%<[$\`)
const digits = ascii_set("0123456789")
const letters = ascii_set_where(c => c is 'a'..='z' | 'A'..='Z')
const name_starts = ascii_set_where(c => c is 'a'..='z' | 'A'..='Z' | '_')
const name_bytes = ascii_set_where(c => c is 'a'..='z' | 'A'..='Z' | '0'..='9' | '_')
const printf_options = ascii_set("0123456789+-.#,")
const long_sizes = ascii_set("l")
const printf_types = ascii_set("sdifgGeEuxXc@")

pub data Piece { text: Text, is_placeholder: Bool = false }

// Splits a text into its placeholders and the words between them.
pub fn pieces(text: Str, choice: Choice) -> List<Piece> {
  claim never panics
  claim result.flat_map(piece => piece.text.bytes) == text.bytes
  claim placeholders_among(result) == grammar.placeholders_from(text, 0, choice)

  var found = List<Piece>(), words_from = 0, at = 0
  while at < text.size {
    invariant 0 <= words_from <= at <= text.size and text.is_boundary(words_from)
    invariant found.flat_map(piece => piece.text.bytes) == text.bytes[..words_from]
    invariant placeholders_among(found) + grammar.placeholders_from(text, at, choice)
      == grammar.placeholders_from(text, 0, choice)

    end = placeholder_end(text, at, choice) else {
      at += if is_escape(text, at, choice) { 2 } else { 1 }
      continue
    }

    proof is_whole_characters(text, at, end, choice)
    if words_from < at { found.push(Piece { text: text[words_from..at] }) }
    found.push(Piece { text: text[at..end], is_placeholder: true })
    (words_from, at) = (end, end)
  }

  if words_from < text.size { found.push(Piece { text: text[words_from..] }) }
  found
}

spec fn placeholders_among(found: [Piece]) -> List<[u8]> {
  found.filter(piece => piece.is_placeholder).map(piece => piece.text.bytes)
}

// A text's placeholders in order, with any repeats.
pub fn find(text: Str, choice: Choice) -> List<Text> {
  claim result.map(found => found.bytes) == grammar.placeholders_from(text, 0, choice)

  pieces(text, choice).filter(piece => piece.is_placeholder).map(piece => piece.text)
}

// What's left of `these` once each of `those` has crossed out one that's equal to it.
pub fn surplus(these: [Text], those: [Text]) -> List<Text> {
  var left = List<Text>()
  left.extend(these)
  for placeholder in those {
    if left.find(placeholder) is some(at) { left.remove(at) }
  }

  left
}

pub fn are_same(source: Str, translation: Str, choice: Choice) -> Bool {
  claim result == is_permutation(find(source, choice), find(translation, choice))

  find(source, choice).sorted() == find(translation, choice).sorted()
}

// Whatever signs are around it, a plain {name} in a source can't be missing from a translation that
// passes. This would catch a hole in the grammar too, since it doesn't mention it.
pub proof fn keeps_every_name(source: Str, translation: Str, name: [u8], choice: Choice) {
  require keeps_braces_whole(choice)
  require is_name_in_braces(name) and source.bytes.contains(name)
  claim if are_same(source, translation, choice) { translation.bytes.contains(name) }

  prove every at in 0..=source.size {
    if appears_at(source, name, at) { is_in_a_placeholder(source, 0, name, choice) }
  } by {
    meets_name(source, 0, name, at, choice)
  }

  quotes_the_text(translation, 0, name, choice)
}

// A code of the game's own could take a name's opening brace for itself.
spec fn keeps_braces_whole(choice: Choice) -> Bool {
  choice.has(:braces) and every code in choice.codes { not code.has('{') }
}

spec fn is_name_in_braces(name: [u8]) -> Bool {
  name.size >= 2
    and name[0] == '{'
    and name[name.size - 1] == '}'
    and every i in 1..name.size - 1 { name[i] is 'a'..='z' | 'A'..='Z' | '0'..='9' | '_' }
}

// The signs that a game's codes are made of.
pub table Sign  | text: Str {
  percent       | "%"
  opening_brace | `{`
  closing_brace | `}`
}

// How often a sign is outside every placeholder, and isn't half of a "%%".
pub fn stray_count(text: Str, sign: Sign, choice: Choice) -> Int {
  claim result == grammar.strays_from(text, 0, byte_of(sign), choice)

  if not text.contains(sign.text) { return 0 }
  var count = 0, at = 0
  while at < text.size {
    invariant 0 <= count <= at <= text.size

    // Those that have been counted and those that are still to come make up the whole.
    invariant count + grammar.strays_from(text, at, byte_of(sign), choice)
      == grammar.strays_from(text, 0, byte_of(sign), choice)

    if placeholder_end(text, at, choice) is some(end) {
      at = end
    } else if is_escape(text, at, choice) {
      at += 2
    } else {
      if sign.text.has(text[at]) { count += 1 }
      at += 1
    }
  }

  count
}

pub spec fn byte_of(sign: Sign) -> u8 {
  match sign {
    :percent => '%'
    :opening_brace => '{'
    :closing_brace => '}'
  }
}

// Whether a source shows that the game will take this sign for part of a code.
pub fn reserves(source: Str, sign: Sign, choice: Choice) -> Bool {
  claim result
    == if sign == :percent {
      choice.has(:printf) and (grammar.has_code(source, :printf, choice) or source.contains("%%"))
    } else {
      grammar.has_code(source, :braces, choice) or grammar.has_code(source, :signed_braces, choice)
    }

  match sign {
    :percent => choice.has(:printf) and (has_code(source, :printf, choice) or source.contains("%%"))
    :opening_brace | :closing_brace =>
      has_code(source, :braces, choice) or has_code(source, :signed_braces, choice)
  }
}

// A game also fills in a code that's inside a tag, as in <color={0}>.
fn has_code(text: Str, style: Style, choice: Choice) -> Bool {
  claim result == grammar.has_code(text, style, choice)

  find(text, choice).any(found => {
    if is_code(found, style, choice) { return true }
    found.get(0) is some('<' | '[')
      and find(found[1..], choice).any(inner => is_code(inner, style, choice))
  })
}

// Whether a placeholder is of this style. Its first sign can't tell, since styles share those.
fn is_code(found: [u8], style: Style, choice: Choice) -> Bool {
  claim result == grammar.is_code(found, 0, found.size, style, choice)

  not found.is_empty() and code_end(found, 0, style, choice) == found.size
}

// The reserved signs that are stray more often in a translation than in its source.
pub fn added_strays(source: Str, translation: Str, choice: Choice) -> List<Sign> {
  claim every sign: Sign {
    result.has(sign)
      == (reserves(source, sign, choice)
        and stray_count(translation, sign, choice) > stray_count(source, sign, choice))
  }

  Sign.all.filter(sign => {
    // Nearly every translation has none, and then the source needn't be read.
    count = stray_count(translation, sign, choice)
    count > 0 and count > stray_count(source, sign, choice) and reserves(source, sign, choice)
  })
}

// A game fills in "%s" and "%d" from left to right. Swapping them is allowed, since any order is,
// but it deserves a warning.
pub fn swaps_unnumbered(source: Str, translation: Str, choice: Choice) -> Bool {
  are_same(source, translation, choice)
    and unnumbered(source, choice) != unnumbered(translation, choice)
}

fn unnumbered(text: Str, choice: Choice) -> List<Text> {
  find(text, choice)
    .filter(found => is_code(found, :printf, choice) and not found.has('$') and not found.has('('))
}

// "%%" and "[[" can each stand for one sign, and then the second half can't begin a placeholder.
fn is_escape(text: [u8], at: Int, choice: Choice) -> Bool {
  proved require 0 <= at < text.size
  claim result == grammar.is_escape(text, at, choice)

  match text[at] {
    '%' => text.get(at + 1) == '%' and choice.has(:printf)
    '[' => text.get(at + 1) == '[' and choice.has(:square_brackets)
    else => false
  }
}

// Where the longest placeholder that starts at `at` ends, if any does start there.
fn placeholder_end(text: [u8], at: Int, choice: Choice) -> Int? {
  proved require 0 <= at < text.size
  claim if result is some(end) { grammar.is_placeholder(text, at, end, choice) }
  claim every end: Int {
    if grammar.is_placeholder(text, at, end, choice) { result is some(longest) and end <= longest }
  }

  var longest = at
  if openers.has(text[at]) {
    for style in choice.styles {
      invariant every done: Style {
        _rest.has(done) or every end: Int {
          end <= longest or not grammar.is_code(text, at, end, done, choice)
        }
      }

      if code_end(text, at, style, choice) is some(end) { longest = max(longest, end) }
    }
  }

  spec styled = longest
  for i, code in choice.codes {
    invariant longest >= styled
      and (longest == at or grammar.is_placeholder(text, at, longest, choice))
    invariant every done in choice.codes[..i] {
      at + done.size <= longest or not appears_at(text, done, at)
    }

    if code[0] == text[at] and text[at..].starts_with(code) {
      longest = max(longest, at + code.size)
    }
  }

  if longest > at { longest } else { none }
}

// Where this style's placeholder ends, if the style is on and one starts at `at`.
fn code_end(text: [u8], at: Int, style: Style, choice: Choice) -> Int? {
  proved require 0 <= at < text.size
  claim every end: Int {
    (result == end) == grammar.is_code(text, at, end, style, choice)
  }

  end = try match (style, text[at]) {
    (:braces, '{') => braces_end(text, at)
    (:printf, '%') => printf_end(text, at)
    (:tags, '<') => tag_end(text, at, '>')
    (:tags, '[') => tag_end(text, at, ']')
    (:square_brackets, '[') => square_end(text, at)
    (:dollar_names, '$') => dotted_name_end(text, at + 1)
    (:percent_names, '%') => percent_name_end(text, at, choice)
    (:numbered, '%') => number_end(text, at + 1)
    (:signed_braces, '$' | '%') if text.get(at + 1) == '{' => braces_end(text, at + 1)
    (:backslash_codes, '\\') => backslash_end(text, at)
    else => none
  }

  if choice.has(style) { end } else { none }
}

// Reads {name}, {0:N2} or {{name}}.
fn braces_end(text: [u8], at: Int) -> Int? {
  proved require text.get(at) == '{'
  claim every end: Int { (result == end) == grammar.is_braces(text, at, end) }

  if text.get(at + 1) != '{' { return bracket_end(text, at, '}') }
  inner_end = try bracket_end(text, at + 1, '}')
  if text.get(inner_end) == '}' { inner_end + 1 } else { none }
}

// Reads %s, %.2f, %1$d or %(name)s.
fn printf_end(text: [u8], at: Int) -> Int? {
  proved require text.get(at) == '%'
  claim every end: Int { (result == end) == grammar.is_printf(text, at, end) }

  options_end = text.skip(printf_argument_end(text, at + 1), printf_options)
  type_at = printf_size_end(text, options_end)
  if not printf_types.has(try text.get(type_at)) { return none }

  // German's "100%ig" is a percentage with an ending.
  follows_number = at > 0 and digits.has(text[at - 1])
  runs_into_word = text.get(type_at + 1) is some(next) and letters.has(next)
  if follows_number and runs_into_word { none } else { type_at + 1 }
}

// Skips the "1$" or "(name)" that says which argument is meant, if it's there.
fn printf_argument_end(text: [u8], at: Int) -> Int {
  (end, closer) = if text.get(at) == '(' {
    (text.skip(at + 1, name_bytes), u8(')'))
  } else {
    (text.skip(at, digits), u8('$'))
  }

  if text.get(end) == closer { end + 1 } else { at }
}

// Skips the "l", "ll", "h", "hh" or "z" that says how large a number is, if it's there.
fn printf_size_end(text: [u8], at: Int) -> Int {
  match text.get(at) {
    some('h') => if text.get(at + 1) == 'h' { at + 2 } else { at + 1 }
    some('z') => at + 1
    else => text.skip(at, long_sizes)
  }
}

// Reads <b>, </b>, <color=red> or the same in square brackets.
fn tag_end(text: [u8], at: Int, closer: u8) -> Int? {
  proved require 0 <= at < text.size and closer is '>' | ']'
  claim every end: Int {
    (result == end) == grammar.is_tag(text, at, end, text[at], closer)
  }

  end = try bracket_end(text, at, closer)
  name_at = if text[at + 1] == '/' { at + 2 } else { at + 1 }
  name_end = text.skip(name_at, letters)
  name = text[name_at..name_end]
  if not tag_names.any(known => name.equals_no_case_ascii(known)) { return none }

  // "[a long pause]" begins with a tag's name, but goes on in words.
  rest = text[name_end..end - 1].trim()
  if rest.is_empty() or rest == "/".bytes or rest.has('=') { end } else { none }
}

// Reads [player].
fn square_end(text: [u8], at: Int) -> Int? {
  proved require text.get(at) == '['
  claim every end: Int { (result == end) == grammar.is_square(text, at, end) }

  end = try bracket_end(text, at, ']')
  inside = try text[at + 1..end - 1].utf8()
  if inside.is_empty() or has_white_space(inside) { none } else { end }
}

// Reads %count%.
fn percent_name_end(text: [u8], at: Int, choice: Choice) -> Int? {
  proved require text.get(at) == '%'

  end = try dotted_name_end(text, at + 1)
  if text.get(end) != '%' { return none }

  // "%d%%" is a number and a percent sign.
  if choice.has(:printf) and printf_end(text, at) == end { none } else { end + 1 }
}

// Reads the "hero" or "hero.name" that follows a sign.
fn dotted_name_end(text: [u8], at: Int) -> Int? {
  proved require 0 <= at <= text.size
  claim every end: Int { (result == end) == grammar.is_name(text, at, end) }

  if not name_starts.has(try text.get(at)) { return none }
  for i in at..text.size {
    joins_names = text[i] == '.' and text.get(i + 1) is some(next) and name_starts.has(next)
    if not name_bytes.has(text[i]) and not joins_names { return i }
  }

  text.size
}

fn number_end(text: [u8], at: Int) -> Int? {
  proved require 0 <= at <= text.size
  claim every end: Int { (result == end) == grammar.is_number(text, at, end) }

  end = text.skip(at, digits)
  if end > at { end } else { none }
}

// Reads \G or \C[2].
fn backslash_end(text: [u8], at: Int) -> Int? {
  proved require text.get(at) == '\\'
  claim every end: Int { (result == end) == grammar.is_backslash_code(text, at, end) }

  letters_end = text.skip(at + 1, letters)
  if letters_end == at + 1 { return none }
  if text.get(letters_end) == '['
      and number_end(text, letters_end + 1) is some(end)
      and text.get(end) == ']' {
    return end + 1
  }

  letters_end
}

// Finds the end of the bracket at `at`, unless another opens or the line ends first.
fn bracket_end(text: [u8], at: Int, closer: u8) -> Int? {
  proved require 0 <= at < text.size
  claim every end: Int {
    (result == end) == grammar.is_bracket(text, at, end, text[at], closer)
  }

  for i in at + 1..text.size {
    if text[i] == closer { return i + 1 }
    if text[i] == text[at] or text[i] == '\n' { break }
  }

  none
}
