// A new source on its way to the board. The preview and the update itself both come through here.
import ../rules/board { Board }
import ../rules/update { updated }
import ./formats { StringFile }
import ./line_ends
import ./spelling { Spelling }

// `began_with_list` says whether someone pressed "Start from the current list" to write it.
pub data Incoming { file: StringFile, began_with_list: Bool = false }

// What it shows of the game's files. The board's own list shows nothing, so exports stay as they
// are. One that's no longer lines has been pasted over with a game's file.
pub fn Incoming.spelling(self) -> Spelling? {
  if @began_with_list and @file.spelling.format == :lines { none } else { @file.spelling }
}

// The board once this is its source.
pub fn Incoming.applied_to(self, board: Board) -> Board {
  is_sheet = @file.spelling.format == :csv
  sources = if is_sheet { line_ends.restore_in_source(@file.sources, board) } else { @file.sources }
  var next = updated(board, sources)
  if @spelling() is some(learned) { learned.backslashes.save_on(edit next) }
  next
}
