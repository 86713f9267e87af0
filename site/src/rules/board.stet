// All that's known about one game's translations.
import json { Json }
import ./card { Refusal, Stage }
import ./changes { Change }
import ./entry { Entry }
import ./source { Limit, Source, is_blank }

pub data Language { key code: Text, name: Text }

pub data Board {
  game: Text = "",
  languages: List<Language> = [],
  entries: List<Entry> = [],
  // Removed strings that had translations, which they get back if they return.
  shelf: List<Entry> = [],
  // How many source files have changed something, and what the latest of them changed.
  version: Int = 0,
  changes: List<Change> = [],
  is_sample: Bool = false,
}

pub Board is Json { is_saved = true }

pub fn Board.sources(self) -> List<Source> { @entries.map(entry => entry.source) }

// Names a card. It has the source's text as well as its label, so that work on one wording can't
// land on another if the board is updated meanwhile.
pub data CardId { language: Language, label: Text, source_text: Text }

pub fn CardId.of(entry: Entry, language: Language) -> CardId {
  CardId { language, label: entry.source.label, source_text: entry.source.text }
}

pub fn CardId.is_for(self, entry: Entry) -> Bool {
  entry.source.label == @label and entry.source.text == @source_text
}

pub fn Board.entry(self, id: CardId) -> edit Entry? {
  @entries.first_where(entry => id.is_for(entry))
}

pub fn Board.move(edit self, id: CardId, to: Stage) {
  edit entry = @entry(id) else fail Refusal.string_changed
  entry.move(id.language.code, to)
}

// Writes a card's text and moves it. A blank text just leaves it untranslated.
pub fn Board.save(edit self, id: CardId, text: Str, to: Stage) {
  edit entry = @entry(id) else fail Refusal.string_changed
  var written = entry
  written.write(id.language.code, text)
  if not is_blank(text) { written.move(id.language.code, to) }
  entry = written
}

// Reviews the cards of these entries, apart from any that have changed since they were shown.
pub fn Board.review_all(edit self, language: Str, shown: [Entry]) {
  by_label = Map.of(shown, entry => (entry.source.label, (entry.source, entry.card(language))))
  for edit entry in @entries {
    if by_label.get(entry.source.label) == (entry.source, entry.card(language)) {
      entry.move(language, :reviewed)
    }
  }
}

pub fn Board.annotate(edit self, id: CardId, limit: Limit?, note: Str) {
  edit entry = @entry(id) else fail Refusal.string_changed
  entry = entry.carried(Source { ..entry.source, limit, note })
}

// The next card in the lane that isn't ready, going round to the top if need be.
pub fn Board.next_to_do(self, after: CardId) -> CardId? {
  entries = @translatable()
  at = try entries.find_where(entry => after.is_for(entry))
  others = entries[at + 1..] + entries[..at]
  next = try others.first_where(entry => not entry.card(after.language.code).stage.is_approved)
  CardId.of(next, after.language)
}

// A blank string has nothing to translate, so it gets no card.
pub fn Board.translatable(self) -> List<Entry> {
  @entries.filter(entry => not is_blank(entry.source.text))
}

pub fn at_stage(entries: [Entry], language: Str, stage: Stage) -> List<Entry> {
  entries.filter(entry => entry.card(language).stage == stage)
}

// How many of a language's cards are at each stage.
pub type Tally { counts: List<Int> }

pub fn Board.tally(self, language: Str) -> Tally {
  stages = @translatable().map(entry => entry.card(language).stage)
  Tally { counts: Stage.all.map(stage => stages.count(other => other == stage)) }
}

pub fn Tally.at(self, stage: Stage) -> Int { @counts[Int(stage)] }
pub fn Tally.ready(self) -> Int { @at(:reviewed) + @at(:seen) }
pub fn Tally.to_do(self) -> Int { @at(:untranslated) + @at(:drafted) }
pub fn Tally.total(self) -> Int { @counts.sum() }

// Every string, in the source's order, as it goes into the game.
pub fn Board.exported(self, language: Str) -> List<Source> {
  claim result.size == @entries.size
  claim every i in 0..result.size {
    result[i].label == @entries[i].source.label and result[i].text == @entries[i].exported(language)
  }

  @entries.map(entry => Source { label: entry.source.label, text: entry.exported(language) })
}
