// One of the game's strings, and the checks that a translation of it has to pass.
import unicode
import ./placeholders { Sign, added_strays }
import ./styles { Choice }

// The most characters that a translation may have.
pub type Limit = Int where it >= 1, "has to be 1 or more"

pub data Source {
  label: Text,
  text: Text,
  limit: Limit? = none,
  note: Text = "",
  // The names that lead to it in a nested file. The label can't tell, since a name may have a dot.
  path: List<Text>? = none,
}

pub type Problem =
  | blank
  | wrong_placeholders(missing: List<Text>, extra: List<Text>)
  | stray(Sign)
  | too_long(excess: Int)

// Counts characters as a reader would, so a letter and its accent are one, and so is an emoji.
pub fn length(text: Str) -> Int { unicode.grapheme_count(text) }

pub fn is_blank(text: Str) -> Bool { unicode.trim(text).is_empty() }

pub fn has_line_break(text: Str) -> Bool { text.has('\n') or text.has('\r') }

pub fn Source.is_same_string(self, other: Source) -> Bool {
  // The claims on updates call this, so a slip here would change them too.
  claim result == ((@label, @text) == (other.label, other.text))

  @label == other.label and @text == other.text
}

// A JSON file has no place for a limit or a note, so a file that gives none leaves the old ones.
// A label keeps its path in the same way.
pub fn Source.filled_from(self, was: Source) -> Source {
  Source {
    ..self,
    limit: if @limit is none { was.limit } else { @limit },
    note: if @note.is_empty() { was.note } else { @note },
    path: if @path is none and @label == was.label { was.path } else { @path },
  }
}

pub fn Source.fits(self, text: Str) -> Bool {
  if @limit is some(limit) { length(text) <= limit } else { true }
}

// Whether a translation may be marked reviewed.
pub fn Source.accepts(self, translation: Str, choice: Choice) -> Bool {
  spec has_placeholders =
    is_permutation(placeholders.find(@text, choice), placeholders.find(translation, choice))
  spec is_too_long = @limit is some(limit) and length(translation) > limit
  spec has_stray = not added_strays(@text, translation, choice).is_empty()
  claim result
    == (has_placeholders and not has_stray and not is_too_long and not is_blank(translation))

  not is_blank(translation)
    and placeholders.are_same(@text, translation, choice)
    and added_strays(@text, translation, choice).is_empty()
    and @fits(translation)
}

// Says why a translation isn't accepted.
pub fn Source.problems(self, translation: Str, choice: Choice) -> List<Problem> {
  claim result.is_empty() == @accepts(translation, choice)

  if is_blank(translation) { return [:blank] }
  var found = List<Problem>()
  if not placeholders.are_same(@text, translation, choice) {
    (wanted, given) = (placeholders.find(@text, choice), placeholders.find(translation, choice))
    (missing, extra) = (placeholders.surplus(wanted, given), placeholders.surplus(given, wanted))
    found.push(:wrong_placeholders(missing, extra))
  }

  for sign in added_strays(@text, translation, choice) { found.push(:stray(sign)) }

  if @limit is some(limit) and not @fits(translation) {
    found.push(:too_long(length(translation) - limit))
  }

  found
}
