// What a game says that its placeholders look like.

pub table Style   | title: Str        | example: Str {
  braces          | "Braces"          | `{name}`
  printf          | "Printf"          | "%d"
  tags            | "Tags"            | "<b>"
  square_brackets | "Square brackets" | "[player]"
  dollar_names    | "Dollar names"    | "$name"
  percent_names   | "Percent names"   | "%name%"
  numbered        | "Numbered"        | "%1"
  signed_braces   | "Signed braces"   | `${name}`
  backslash_codes | "Backslash codes" | `\C[2]`
}

pub data Choice { styles: Set<Style> = Set.of([:braces, :printf, :tags]) }

// What a new board has, and what every board had before there was a choice.
pub const first_three = Choice {}

pub fn Choice.has(self, style: Style) -> Bool { @styles.has(style) }

pub fn has_white_space(text: Str) -> Bool { text.chars.any(char => char.is_space()) }
