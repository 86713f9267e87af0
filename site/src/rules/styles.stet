// What a game says that its placeholders look like.
import ./grammar
import ./source { length }

pub table Style   | title: Str        | example: Str {
  braces          | "Braces"          | `{name}`
  printf          | "Printf"          | "%d"
  tags            | "Tags"            | "<b>"
  square_brackets | "Square brackets" | "[player]"
  dollar_names    | "Dollar names"    | "$name"
  percent_names   | "Percent names"   | "%name%"
  numbered        | "Numbered"        | "%1"
  signed_braces   | "Signed braces"   | `${name}`
  backslash_codes | "Backslash codes" | `\C[2]`
}

pub const most_codes = 20
pub const most_code_characters = 30

// A placeholder of the game's own, such as "@hero".
pub type Code = Text
  where not it.is_empty() and not has_white_space(it) and length(it) <= most_code_characters

pub data Choice { styles: Set<Style> = Set.of([:braces, :printf, :tags]), codes: List<Code> = [] }

// What a new board has, and what every board had before there was a choice.
pub const first_three = Choice {}

pub fn Choice.has(self, style: Style) -> Bool { @styles.has(style) }

pub fn Choice.flipped(self, style: Style) -> Choice {
  claim every other: Style { result.has(other) == (@has(other) != (other == style)) }
  claim result.codes == @codes

  var next = copy self
  if @has(style) { next.styles.swap_remove(style) } else { next.styles.add(style) }
  next
}

pub fn has_white_space(text: Str) -> Bool {
  claim result == any char in utf8_chars(text) { grammar.is_white_space(char) }

  text.char_list().any(char => char.is_space())
}

// What someone has changed in a choice. The rest is left to follow the board.
pub data Edits {
  switched: Map<Style, Bool> = Map(),
  added: List<Code> = [],
  removed: List<Code> = [],
}

pub type CodeRefusal = empty | has_white_space | too_long | too_many

pub fn Choice.edited(self, edits: Edits) -> Choice {
  claim is_edited(self, edits, result)

  var next = copy self
  for style, is_on in edits.switched {
    if is_on { next.styles.add(style) } else { next.styles.swap_remove(style) }
  }

  next.codes.retain(code => not edits.removed.has(code))
  for code in edits.added {
    if not next.codes.has(code) { next.codes.push(code) }
  }

  next
}

// The switches and codes that were edited are as they were left, and no other has changed.
pub spec fn is_edited(was: Choice, edits: Edits, now: Choice) -> Bool {
  (every style: Style {
    now.has(style) == (edits.switched.get(style) else was.has(style))
  })
    and every code: Code {
      now.codes.has(code)
        == (edits.added.has(code) or (was.codes.has(code) and not edits.removed.has(code)))
    }
}

// A switch that's put back to how it's saved is no longer an edit, and the same goes for a code.
pub fn Edits.switch(edit self, saved: Choice, style: Style, is_on: Bool) {
  if is_on == saved.has(style) {
    _ = @switched.swap_remove(style)
  } else {
    @switched[style] = is_on
  }
}

// Fails with a CodeRefusal.
pub fn Edits.add_code(edit self, saved: Choice, typed: Str) {
  if typed.is_empty() { fail CodeRefusal.empty }
  if has_white_space(typed) { fail CodeRefusal.has_white_space }
  code = Code.of(typed) else fail CodeRefusal.too_long
  listed = saved.edited(self).codes
  if listed.has(code) { return }
  if listed.size >= most_codes { fail CodeRefusal.too_many }
  @removed.retain(other => other != code)
  if not saved.codes.has(code) { @added.push(code) }
}

pub fn Edits.remove_code(edit self, saved: Choice, code: Code) {
  @added.retain(other => other != code)
  if saved.codes.has(code) { @removed.push(code) }
}
