// How a text was read before there was a choice, and the proof that the first three styles still
// read it that way. What each of the three takes is shared with grammar.stet.
import ./grammar { is_braces, is_printf, is_tag }
import ./placeholders { Sign, byte_of, find, reserves, stray_count }
import ./styles { first_three }

// A review's checks know nothing else of a text's placeholders than these.
pub proof fn reads_as_before(text: Str, sign: Sign) {
  claim find(text, first_three).map(found => found.bytes) == placeholders_from(text, 0)
  claim stray_count(text, sign, first_three) == strays_from(text, 0, byte_of(sign))
  claim reserves(text, sign, first_three)
    == if sign == :percent {
      has_code(text, '%') or text.contains("%%")
    } else {
      has_code(text, '{')
    }

  same_reading(text, 0, byte_of(sign))
  same_codes(text)
}

spec fn placeholders_from(text: [u8], at: Int) -> List<[u8]> {
  decreases text.size - at
  claim every found in result { is_placeholder(found, 0, found.size) }

  if not (0 <= at < text.size) { return [] }
  end = step_end(text, at)
  proof stands_alone(text, at, end)
  (if is_placeholder(text, at, end) { [text[at..end]] } else { [] }) + placeholders_from(text, end)
}

spec fn strays_from(text: [u8], at: Int, sign: u8) -> Int {
  decreases text.size - at

  if not (0 <= at < text.size) { return 0 }
  end = step_end(text, at)
  (if end == at + 1 and text[at] == sign { 1 } else { 0 }) + strays_from(text, end, sign)
}

spec fn has_code(text: [u8], opener: u8) -> Bool {
  any found in placeholders_from(text, 0) { is_or_holds_code(found, opener) }
}

spec fn is_or_holds_code(found: [u8], opener: u8) -> Bool {
  first = found.first() else return false
  if first is '<' | '[' { has_opener(found[1..], opener) } else { first == opener }
}

spec fn has_opener(text: [u8], opener: u8) -> Bool {
  any found in placeholders_from(text, 0) { found.first() == opener }
}

spec fn step_end(text: [u8], at: Int) -> Int {
  opaque

  require 0 <= at < text.size
  claim at < result <= text.size
  claim if not is_placeholder(text, at, result) {
    result == at + (if is_doubled_percent(text, at) { 2 } else { 1 })
      and every end in at..=text.size { not is_placeholder(text, at, end) }
  }

  for end in at..=text.size {
    if is_placeholder(text, at, end) { return end }
  }

  if is_doubled_percent(text, at) { at + 2 } else { at + 1 }
}

spec fn is_doubled_percent(text: [u8], at: Int) -> Bool {
  text.get(at) == '%' and text.get(at + 1) == '%'
}

spec fn is_placeholder(text: [u8], at: Int, end: Int) -> Bool {
  opaque

  claim if result { 0 <= at and at + 2 <= end <= text.size }

  is_braces(text, at, end)
    or is_printf(text, at, end)
    or is_tag(text, at, end, '<', '>')
    or is_tag(text, at, end, '[', ']')
}

// A placeholder is still one when it's cut out of its text.
proof fn stands_alone(text: [u8], at: Int, end: Int) {
  claim if is_placeholder(text, at, end) { is_placeholder(text[at..end], 0, end - at) }
}

proof fn same_placeholders(text: [u8], at: Int, end: Int) {
  claim grammar.is_placeholder(text, at, end, first_three) == is_placeholder(text, at, end)
}

proof fn same_reading(text: [u8], at: Int, sign: u8) {
  decreases text.size - at
  claim grammar.placeholders_from(text, at, first_three) == placeholders_from(text, at)
  claim grammar.strays_from(text, at, sign, first_three) == strays_from(text, at, sign)

  if 0 <= at < text.size {
    (was, now) = (step_end(text, at), grammar.step_end(text, at, first_three))
    same_placeholders(text, at, was)

    // At most one of the three starts at a place, so the first is also the longest.
    prove was == now
    same_reading(text, was, sign)
  }
}

// Among the first three, a placeholder's first sign tells its style.
proof fn told_by_opener(found: [u8]) {
  require is_placeholder(found, 0, found.size)
  claim grammar.is_code(found, 0, found.size, :printf, first_three) == (found[0] == '%')
  claim grammar.is_code(found, 0, found.size, :braces, first_three) == (found[0] == '{')
}

proof fn same_plain_codes(text: [u8]) {
  claim grammar.has_plain_code(text, :printf, first_three) == has_opener(text, '%')
  claim grammar.has_plain_code(text, :braces, first_three) == has_opener(text, '{')

  same_reading(text, 0, 0)
  prove every found in placeholders_from(text, 0) {
    grammar.is_code(found, 0, found.size, :printf, first_three) == (found[0] == '%')
      and grammar.is_code(found, 0, found.size, :braces, first_three) == (found[0] == '{')
  }
}

proof fn same_codes(text: [u8]) {
  claim grammar.has_code(text, :printf, first_three) == has_code(text, '%')
  claim grammar.has_code(text, :braces, first_three) == has_code(text, '{')
  claim not grammar.has_code(text, :signed_braces, first_three)

  same_reading(text, 0, 0)
  prove every found in placeholders_from(text, 0) {
    grammar.is_or_holds_code(found, :printf, first_three) == is_or_holds_code(found, '%')
      and grammar.is_or_holds_code(found, :braces, first_three) == is_or_holds_code(found, '{')
  } by {
    told_by_opener(found)
    same_plain_codes(found[1..])
  }
}
