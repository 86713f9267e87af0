import ../rules/source { Limit }

// Why a file can't be read. A file is taken whole or not at all, since a line that was skipped
// would look like a string that had been removed.
pub data Mistake { line: Int? = none, message: Text }

pub fn Mistake.sentence(self) -> Text {
  if @line is some(line) { "Line {line}: {@message}" } else { @message }
}

pub fn read_limit(text: Str, line: Int) -> Limit {
  if text.trim().to_int() is some(number) and Limit.of(number) is some(limit) { return limit }
  fail Mistake { line, message: "A limit has to be a whole number above 0, and “{text}” isn't." }
}
