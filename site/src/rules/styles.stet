// What a game says that its placeholders look like.

pub table Style | title: Str | example: Str {
  braces        | "Braces"   | `{name}`
  printf        | "Printf"   | "%d"
  tags          | "Tags"     | "<b>"
}

pub data Choice { styles: Set<Style> = Set.of([:braces, :printf, :tags]) }

// What a new board has, and what every board had before there was a choice.
pub const first_three = Choice {}

pub fn Choice.has(self, style: Style) -> Bool { @styles.has(style) }
