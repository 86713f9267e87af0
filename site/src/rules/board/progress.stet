// What a lane has done, and what it has left to do.
part of board

// The next card in the lane that isn't ready, going round to the top if need be.
pub fn Board.next_to_do(self, after: CardId) -> CardId? {
  entries = @translatable()
  at = try entries.find_where(entry => after.is_for(entry))
  others = entries[at + 1..] + entries[..at]
  next = try others.first_where(entry => not entry.card(after.language.code).stage.is_approved)
  CardId.of(next, after.language)
}

// The strings that go on a language's worksheet.
pub fn Board.left_to_do(self, language: Str) -> List<Entry> {
  claim result == @entries.filter(entry => is_to_do(entry, language))

  @entries.filter(
    entry => not is_blank(entry.source.text) and not entry.card(language).stage.is_approved
  )
}

spec fn is_to_do(entry: Entry, language: Str) -> Bool {
  has_card_at(entry, language, :untranslated) or has_card_at(entry, language, :drafted)
}

spec fn has_card_at(entry: Entry, language: Str, stage: Stage) -> Bool {
  not is_blank(entry.source.text) and entry.card(language).stage == stage
}

pub fn at_stage(entries: [Entry], language: Str, stage: Stage) -> List<Entry> {
  entries.filter(entry => entry.card(language).stage == stage)
}

// How many of a language's cards are at each stage.
pub type Tally { counts: List<Int> }

pub fn Board.tally(self, language: Str) -> Tally {
  claim result.counts.size == Stage.all.size
  claim every stage: Stage {
    result.at(stage) == @entries.count(entry => has_card_at(entry, language, stage))
  }

  stages = @translatable().map(entry => entry.card(language).stage)
  Tally { counts: Stage.all.map(stage => stages.count(other => other == stage)) }
}

pub fn Tally.at(self, stage: Stage) -> Int { @counts[Int(stage)] }
pub fn Tally.ready(self) -> Int { @at(:reviewed) + @at(:seen) }
pub fn Tally.to_do(self) -> Int { @at(:untranslated) + @at(:drafted) }
pub fn Tally.total(self) -> Int { @counts.sum() }

// The number on a worksheet's button is the number of strings that go on it.
pub proof fn counts_what_is_left(board: Board, language: Str) {
  claim board.tally(language).to_do() == board.left_to_do(language).size

  to_do_is_two_stages(board.entries, language)
}

proof fn to_do_is_two_stages(entries: [Entry], language: Str) {
  claim entries.count(entry => is_to_do(entry, language))
    == entries.count(entry => has_card_at(entry, language, :untranslated))
      + entries.count(entry => has_card_at(entry, language, :drafted))

  if entries.size > 0 { to_do_is_two_stages(entries[..entries.size - 1], language) }
}
