// Which dialog is open.
import ./rules/board { CardId, Language }

pub type Dialog =
  | editor(CardId)
  | new_source(first_text: Text)
  | export(Language)
  | handoff(Language)
  | replace(Language)
  | settings
  | placeholders
  | new_board
  | backup
  | shortcuts

pub var current: Dialog? = none

pub fn open(dialog: Dialog) { @current = dialog }
pub fn close() { @current = none }
