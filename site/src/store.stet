// The board, which is saved in the browser. It changes only through the functions here. Each change
// to it is one step for Undo, but a call that leaves it as it was isn't, and nor is choosing a
// format.
import storage
import extra/undo { History }
import ./formats/incoming { Incoming }
import ./formats/spelling { Backslashes, Format, Spelling }
import ./rules/board { Board, CardId, Language, ReplacedCard, Setup }
import ./rules/card { Replacement, Stage }
import ./rules/entry { Entry }
import ./rules/offers { Offer, OverwrittenDraft }
import ./rules/source { Limit }
import ./rules/styles { Edits }
import ./sample/sample

// How things stood, and how many of this visit's updates had set the format by then.
data Step { board: Board, format: Format, updates: Int }

var history = History<Step>.new(max_steps: 50)
var updates = 0

const board_key = "board"

// The area :unsent outlasts a browser's crash. Undo would erase what another tab has saved.
live saved = storage.slot(
  board_key,
  sample.sample_board(),
  area: :unsent,
  shows_notice: false,
  on.outside_change: @history.clear(),
)

live saved_format = storage.slot("format", Text(""))

live format = Format.from_name(@saved_format.value) else Format.lines

pub live board = @saved.value

// How exports are written.
pub live spelling = Spelling { format: @format, backslashes: Backslashes.of(@board) }

pub live choice = @board.choice
pub live has_save_failed = @saved.has_failed
pub live is_unreadable = @saved.is_unreadable
pub live can_undo = @history.can_undo()
pub live can_redo = @history.can_redo()

// What the browser holds, whether or not it can be read as a board.
pub fn saved_text() -> Text? { Storage.get(:unsent, board_key) }

// The board keeps this card in sight.
pub var last_moved: CardId? = none

fn step_with(take board: Board) -> Step { Step { board, format: @format, updates: @updates } }

// Returns how things stood before.
fn save_change<E>(make_change: pure fn(edit Board) fails E) -> Step fails E {
  step_with(@saved.change(board => {
    was = copy board
    make_change(edit board)
    was
  }))
}

fn change<E>(make_change: pure fn(edit Board) fails E) fails E {
  record_if_changed(save_change(make_change))
}

fn record_if_changed(before: Step) {
  if before.board != @board { @history.record(before) }
}

pub fn undo() {
  var earlier = step_with(@board)
  if @history.undo(edit earlier) { go_to(earlier) }
}

pub fn redo() {
  var later = step_with(@board)
  if @history.redo(edit later) { go_to(later) }
}

// Choosing a format isn't a step, so only going past an update changes it.
fn go_to(step: Step) {
  @saved.set(step.board)
  if step.updates != @updates { choose_format(step.format) }
  @updates = step.updates
}

// This and the next two fail with a card.Refusal.
pub fn move(id: CardId, to: Stage) {
  change(board => board.move(id, to))
  @last_moved = id
}

pub fn save(id: CardId, text: Str, to: Stage) {
  change(board => board.save(id, text, to))
  @last_moved = id
}

pub fn annotate(id: CardId, limit: Limit?, note: Str) {
  change(board => board.annotate(id, limit, note))
}

// Passes over any draft that has changed since it was shown.
pub fn review_all(language: Str, shown: [Entry]) {
  change(board => board.review_all(language, shown))
}

// A source that changes only the format is a step too.
pub fn take_source(source: Incoming) {
  before = save_change(board => board = source.applied_to(board))
  if source.spelling() is some(learned) and (before.board != @board or learned.format != @format) {
    @history.record(before)
    @updates += 1
    choose_format(learned.format)
  } else {
    record_if_changed(before)
  }
}

pub fn choose_format(choice: Format) { @saved_format.set(choice.name) }

// Fails if another tab has saved a draft that the preview hadn't yet heard of.
pub fn take_translations(language: Str, offers: [Offer], shown: [OverwrittenDraft]) {
  change(board => board.take_translations(language, offers, shown))
}

// Fails if another tab has made a change that the preview hadn't yet heard of.
pub fn replace(lane: Language, replacement: Replacement, shown: [ReplacedCard]) {
  change(board => board.replace(lane, replacement, shown))
}

pub fn configure(shown: Setup, edited: Setup) { change(board => board.configure(shown, edited)) }

// Fails if another tab has added codes meanwhile, and there would be too many.
pub fn choose(edits: Edits) { change(board => board.choose(edits)) }

pub fn replace_board(other: Board) { change(board => board = other) }
