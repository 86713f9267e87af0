// A whole board as a file, to keep or to pass to someone else.
import json { Json }
import ../rules/board { Board }
import ./formats

// Every field of a Board has a default, so without this name any JSON would read as an empty one.
data Backup { translation_update_board: Board }
Backup is Json { is_saved = true }

pub fn write(board: Board) -> Text {
  json.pretty(json.encode(Backup { translation_update_board: board }))
}

pub fn read(file: Str) -> Board? {
  board = (try json.try_decode<Backup>(file)).translation_update_board
  formats.check_labels(board.sources()) catch _ { return none }
  codes = Set.of(board.languages.map(language => language.code))
  if codes.size == board.languages.size { board } else { none }
}
