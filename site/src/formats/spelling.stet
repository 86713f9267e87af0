// How a game's file is spelled. That's learned from its source, and its exports follow it.
import ../rules/board { Board }

pub table Format | title: Str    | extension: Str {
  lines          | "Lines"       | "txt"
  json           | "JSON"        | "json"
  nested_json    | "Nested JSON" | "json"
  csv            | "CSV"         | "csv"
}

// Which backslashes a file of lines doubles: just those that would begin an escape, or all.
pub type Backslashes = sparing | doubled

pub data Spelling { format: Format, backslashes: Backslashes }

// The backslashes are saved with the board, so a backup has them. The format is saved beside it.
pub fn Backslashes.of(board: Board) -> Backslashes {
  if board.doubles_backslashes { :doubled } else { :sparing }
}

pub fn Backslashes.save_on(self, edit board: Board) { board.doubles_backslashes = self == :doubled }

// An export. `respelled` has the labels that are written with a \u, which the game may not find.
pub data GameFile { text: Text, respelled: List<Text> = [] }
