// What a game says that its placeholders look like.
import ./source { length }

pub table Style   | title: Str        | example: Str {
  braces          | "Braces"          | `{name}`
  printf          | "Printf"          | "%d"
  tags            | "Tags"            | "<b>"
  square_brackets | "Square brackets" | "[player]"
  dollar_names    | "Dollar names"    | "$name"
  percent_names   | "Percent names"   | "%name%"
  numbered        | "Numbered"        | "%1"
  signed_braces   | "Signed braces"   | `${name}`
  backslash_codes | "Backslash codes" | `\C[2]`
}

pub const most_codes = 20
pub const most_code_characters = 30

// A placeholder of the game's own, such as "@hero".
pub type Code = Text
  where not it.is_empty() and not has_white_space(it) and length(it) <= most_code_characters

pub data Choice { styles: Set<Style> = Set.of([:braces, :printf, :tags]), codes: List<Code> = [] }

// What a new board has, and what every board had before there was a choice.
pub const first_three = Choice {}

pub fn Choice.has(self, style: Style) -> Bool { @styles.has(style) }

pub fn has_white_space(text: Str) -> Bool { text.chars.any(char => char.is_space()) }
