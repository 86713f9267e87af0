// Says what a placeholder is, for the claims in placeholders.stet. It shares no code and no list
// with that file, so that one slip can't change both.
import ./styles { Choice, Style }

// The placeholders that a reader meets from `at` on.
pub spec fn placeholders_from(text: [u8], at: Int, choice: Choice) -> List<[u8]> {
  decreases text.size - at

  if not (0 <= at < text.size) { return [] }
  end = step_end(text, at, choice)
  (if is_placeholder(text, at, end, choice) { [text[at..end]] } else { [] })
    + placeholders_from(text, end, choice)
}

// How often a reader meets this sign by itself from `at` on.
pub spec fn strays_from(text: [u8], at: Int, sign: u8, choice: Choice) -> Int {
  decreases text.size - at
  claim result >= 0 and (result == 0 or text.has(sign))

  if not (0 <= at < text.size) { return 0 }
  end = step_end(text, at, choice)
  is_stray = end == at + 1 and text[at] == sign and not is_placeholder(text, at, end, choice)
  (if is_stray { 1 } else { 0 }) + strays_from(text, end, sign, choice)
}

// Whether a text has a placeholder of this style, by itself or inside a tag or square brackets.
pub spec fn has_code(text: [u8], style: Style, choice: Choice) -> Bool {
  any found in placeholders_from(text, 0, choice) { is_or_holds_code(found, style, choice) }
}

pub spec fn is_or_holds_code(found: [u8], style: Style, choice: Choice) -> Bool {
  is_code(found, 0, found.size, style, choice)
    or (found.first() is some('<' | '[') and has_plain_code(found[1..], style, choice))
}

pub spec fn has_plain_code(text: [u8], style: Style, choice: Choice) -> Bool {
  any found in placeholders_from(text, 0, choice) { is_code(found, 0, found.size, style, choice) }
}

// A text is read from left to right. Each step takes the longest placeholder, or else an escape, or
// else a byte.
pub spec fn step_end(text: [u8], at: Int, choice: Choice) -> Int {
  opaque

  require 0 <= at < text.size
  claim at < result <= text.size
  claim every end in result + 1..=text.size { not is_placeholder(text, at, end, choice) }
  claim if not is_placeholder(text, at, result, choice) {
    result == at + (if is_escape(text, at, choice) { 2 } else { 1 })
      and every end in at..=text.size { not is_placeholder(text, at, end, choice) }
  }

  for end in reverse at..text.size + 1 {
    if is_placeholder(text, at, end, choice) { return end }
  }

  if is_escape(text, at, choice) { at + 2 } else { at + 1 }
}

// A sign that's written twice, to stand for itself.
pub spec fn is_escape(text: [u8], at: Int, choice: Choice) -> Bool {
  (choice.styles.has(:printf) and text.get(at) == '%' and text.get(at + 1) == '%')
    or (choice.styles.has(:square_brackets) and text.get(at) == '[' and text.get(at + 1) == '[')
}

// Whether the bytes from `at` up to `end` are one placeholder.
pub spec fn is_placeholder(text: [u8], at: Int, end: Int, choice: Choice) -> Bool {
  opaque

  claim if result { 0 <= at < end <= text.size }

  (any style: Style { is_code(text, at, end, style, choice) }) or is_own_code(text, at, end, choice)
}

pub spec fn is_own_code(text: [u8], at: Int, end: Int, choice: Choice) -> Bool {
  any code in choice.codes { end == at + code.size and appears_at(text, code, at) }
}

// Whether this style is on, and takes those bytes.
pub spec fn is_code(text: [u8], at: Int, end: Int, style: Style, choice: Choice) -> Bool {
  choice.styles.has(style) and match style {
    :braces => is_braces(text, at, end)
    :printf => is_printf(text, at, end)
    :tags => is_tag(text, at, end, '<', '>') or is_tag(text, at, end, '[', ']')
    :square_brackets => is_square(text, at, end)
    :dollar_names => text.get(at) == '$' and is_name(text, at + 1, end)
    :percent_names => is_percent_name(text, at, end)
      and not (choice.styles.has(:printf) and is_printf(text, at, end - 1))
    :numbered => text.get(at) == '%' and is_number(text, at + 1, end)
    :signed_braces => text.get(at) is some('$' | '%') and is_braces(text, at + 1, end)
    :backslash_codes => is_backslash_code(text, at, end)
  }
}

// A pair of brackets on one line, with no other of its kind inside.
pub spec fn is_bracket(text: [u8], at: Int, end: Int, opener: u8, closer: u8) -> Bool {
  0 <= at
    and at + 2 <= end <= text.size
    and text[at] == opener
    and text[end - 1] == closer
    and every i in at + 1..end - 1 { text[i] != opener and text[i] != closer and text[i] != '\n' }
}

// Anything in single or double braces.
pub spec fn is_braces(text: [u8], at: Int, end: Int) -> Bool {
  is_bracket(text, at, end, '{', '}')
    or (text.get(at) == '{'
      and is_bracket(text, at + 1, end - 1, '{', '}')
      and text.get(end - 1) == '}')
}

// A "%", which argument is meant, and how it's shown. "100%ig" is a word.
pub spec fn is_printf(text: [u8], at: Int, end: Int) -> Bool {
  0 <= at
    and at + 2 <= end <= text.size
    and text[at] == '%'
    and (any middle in at + 1..end {
      is_argument(text, at + 1, middle) and is_format(text, middle, end)
    })
    and not (at > 0 and text[at - 1] is '0'..='9' and end < text.size and is_letter(text[end]))
}

// Nothing, "1$" or "(name)".
pub spec fn is_argument(text: [u8], at: Int, end: Int) -> Bool {
  if not (0 <= at < end <= text.size) { return at == end }
  is_numbered = text[end - 1] == '$' and every i in at..end - 1 { text[i] is '0'..='9' }
  is_named = text[at] == '('
    and text[end - 1] == ')'
    and every i in at + 1..end - 1 { is_letter(text[i]) or text[i] is '0'..='9' | '_' }
  is_numbered or is_named
}

// Options, sizes and a type, as in "-8.2lf".
spec fn is_format(text: [u8], at: Int, end: Int) -> Bool {
  0 <= at < end <= text.size
    and text[end - 1] is 's' | 'd' | 'i' | 'f' | 'g' | 'G' | 'e' | 'E' | 'u' | 'x' | 'X' | 'c' | '@'
    and any middle in at..end {
      (every i in at..middle { text[i] is '0'..='9' | '+' | '-' | '.' | '#' | ',' })
        and is_size(text, middle, end - 1)
    }
}

// Any number of "l", or else "h", "hh" or "z".
spec fn is_size(text: [u8], at: Int, end: Int) -> Bool {
  (every i in at..end { text.get(i) == 'l' })
    or (end <= at + 2 and every i in at..end { text.get(i) == 'h' })
    or (end == at + 1 and text.get(at) == 'z')
}

const tags = [
  "a", "b", "br", "center", "color", "em", "font", "i", "img", "link", "rainbow", "s", "shake",
  "size", "span", "sprite", "strong", "style", "sub", "sup", "u", "url", "wave",
]

// A known name in brackets, perhaps after a "/".
pub spec fn is_tag(text: [u8], at: Int, end: Int, opener: u8, closer: u8) -> Bool {
  if not is_bracket(text, at, end, opener, closer) { return false }
  name_at = if text[at + 1] == '/' { at + 2 } else { at + 1 }
  any name_end in name_at..end {
    (every i in name_at..name_end { is_letter(text[i]) })
      and not is_letter(text[name_end])
      and is_tag_name(text[name_at..name_end])
      and may_follow_name(text[name_end..end - 1].trim())
  }
}

spec fn is_tag_name(name: [u8]) -> Bool {
  any tag in tags { name.equals_no_case_ascii(tag) }
}

spec fn may_follow_name(rest: [u8]) -> Bool { rest.size == 0 or rest == "/".bytes or rest.has('=') }

// One or more characters in square brackets, with no white space.
pub spec fn is_square(text: [u8], at: Int, end: Int) -> Bool {
  is_bracket(text, at, end, '[', ']')
    and end > at + 2
    and is_utf8(text[at + 1..end - 1])
    and every char in utf8_chars(text[at + 1..end - 1]) { not is_white_space(char) }
}

pub spec fn is_white_space(char: Int) -> Bool {
  char is 0x9..=0xd | 0x20 | 0x85 | 0xa0 | 0x1680 | 0x2000..=0x200a | 0x2028 | 0x2029 | 0x202f
    | 0x205f | 0x3000
}

pub spec fn is_percent_name(text: [u8], at: Int, end: Int) -> Bool {
  text.get(at) == '%' and is_name(text, at + 1, end - 1) and text.get(end - 1) == '%'
}

// The whole of a name, or of several that are joined by single dots.
pub spec fn is_name(text: [u8], at: Int, end: Int) -> Bool {
  at < end
    and begins_name(text, at)
    and (every i in at..end { continues_name(text, i) })
    and not continues_name(text, end)
}

spec fn begins_name(text: [u8], at: Int) -> Bool {
  text.get(at) is some('a'..='z' | 'A'..='Z' | '_')
}

pub spec fn continues_name(text: [u8], at: Int) -> Bool {
  begins_name(text, at)
    or text.get(at) is some('0'..='9')
    or (text.get(at) == '.' and begins_name(text, at + 1))
}

// All the digits from `at` on, of which there's at least one.
pub spec fn is_number(text: [u8], at: Int, end: Int) -> Bool {
  0 <= at < end <= text.size
    and (every i in at..end { text[i] is '0'..='9' })
    and text.get(end) is not some('0'..='9')
}

// A backslash, all the letters that follow, and the number in square brackets if there is one.
pub spec fn is_backslash_code(text: [u8], at: Int, end: Int) -> Bool {
  text.get(at) == '\\' and any middle in at + 2..=text.size {
    (every i in at + 1..middle { is_letter(text[i]) })
      and text.get(middle) is not some('a'..='z' | 'A'..='Z')
      and (is_index(text, middle, end)
        or (end == middle
          and every other in middle..=text.size { not is_index(text, middle, other) }))
  }
}

spec fn is_index(text: [u8], at: Int, end: Int) -> Bool {
  text.get(at) == '[' and is_number(text, at + 1, end - 1) and text.get(end - 1) == ']'
}

spec fn is_letter(byte: u8) -> Bool { byte is 'a'..='z' | 'A'..='Z' }
