// All that's known about one game's translations. Each job that's done on it has a part in board/.
import json { Json }
import ./card { Card, Refusal, Replacement, Stage, is_moved, is_replaced }
import ./changes { Change }
import ./entry { Entry, carries, is_rechecked, keeps_other_lanes }
import ./offers { Offer, OverwrittenDraft, take_as_previewed }
import ./placeholders { Sign, reserves, stray_count }
import ./source { Limit, Source, is_blank }
import ./styles { Choice, CodeRefusal, Edits, is_edited, most_codes }

part board/setup, board/choosing, board/editing, board/replacing, board/progress, board/exporting

pub data Language { key code: Text, name: Text }

pub type Board {
  pub game: Text = "",
  pub languages: List<Language> = [],
  pub readonly entries: List<Entry> = [],
  // Removed strings that had translations, a limit or a note, which they get back if they return.
  pub readonly shelf: List<Entry> = [],
  // How many source files have changed something, and what the latest of them changed.
  pub version: Int = 0,
  pub changes: List<Change> = [],
  pub is_sample: Bool = false,
  pub readonly choice: Choice = Choice {},
  // Whether the last source was lines that had every backslash doubled.
  pub doubles_backslashes: Bool = false,
}
  // Nothing can put a card in Reviewed or Seen in game, or leave it there, unless it passes the
  // checks with the placeholders that the game has now.
  claim every entry in @entries { entry.is_sound(@choice) }
  claim every entry in @shelf { entry.is_sound(@choice) }
  claim @choice.codes.size <= most_codes

pub Board is Json { is_saved = true }

pub fn Board.new(game: Str = "", languages: List<Language> = []) -> Board {
  Board { game, languages }
}

pub fn Board.with_strings(self, take entries: List<Entry>, take shelf: List<Entry>) -> Board {
  proved require every entry in entries { entry.is_sound(@choice) }
  proved require every entry in shelf { entry.is_sound(@choice) }

  Board { ..copy self, entries, shelf }
}

pub fn Board.sources(self) -> List<Source> { @entries.map(entry => entry.source) }

// A blank string has nothing to translate, so it gets no card.
pub fn Board.translatable(self) -> List<Entry> {
  @entries.filter(entry => not is_blank(entry.source.text))
}

// Names a card. It has the source's text as well as its label, so that work on one wording can't
// land on another if the board is updated meanwhile.
pub data CardId { language: Language, label: Text, source_text: Text }

pub fn CardId.of(entry: Entry, language: Language) -> CardId {
  CardId { language, label: entry.source.label, source_text: entry.source.text }
}

pub fn CardId.is_for(self, entry: Entry) -> Bool {
  entry.source.label == @label and entry.source.text == @source_text
}

pub fn Board.entry(self, id: CardId) -> read Entry? {
  @entries.first_where(entry => id.is_for(entry))
}

// The game, its lanes, its shelf and its news are as they were, and so is its number of strings.
spec fn keeps_all_but_entries(was: Board, now: Board) -> Bool {
  identical(now, Board { ..was, entries: now.entries }) and now.entries.size == was.entries.size
}
