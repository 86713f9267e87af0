// Which dialog is open.
import ./rules/board { CardId }

pub type Dialog = editor(CardId) | new_source(first_text: Text)

pub var current: Dialog? = none

pub fn open(dialog: Dialog) { @current = dialog }
pub fn close() { @current = none }
