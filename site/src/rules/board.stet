// All that's known about one game's translations.
import json { Json }
import ./card { Card, Refusal, Replacement, Stage, is_moved, is_replaced }
import ./changes { Change }
import ./entry { Entry, carries, is_rechecked, keeps_other_lanes }
import ./offers { Offer, OverwrittenDraft, take_as_previewed }
import ./placeholders { Sign, reserves, stray_count }
import ./source { Limit, Source, is_blank }
import ./styles { Choice, CodeRefusal, Edits, is_edited, most_codes }

pub data Language { key code: Text, name: Text }

pub type Board {
  pub game: Text = "",
  pub languages: List<Language> = [],
  pub readonly entries: List<Entry> = [],
  // Removed strings that had translations, a limit or a note, which they get back if they return.
  pub readonly shelf: List<Entry> = [],
  // How many source files have changed something, and what the latest of them changed.
  pub version: Int = 0,
  pub changes: List<Change> = [],
  pub is_sample: Bool = false,
  pub readonly choice: Choice = Choice {},
  // Whether the last source was lines that had every backslash doubled.
  pub doubles_backslashes: Bool = false,
}
  // Nothing can put a card in Reviewed or Seen in game, or leave it there, unless it passes the
  // checks with the placeholders that the game has now.
  claim every entry in @entries { entry.is_sound(@choice) }
  claim every entry in @shelf { entry.is_sound(@choice) }
  claim @choice.codes.size <= most_codes

pub Board is Json { is_saved = true }

pub fn Board.new(game: Str = "", languages: List<Language> = []) -> Board {
  Board { game, languages }
}

pub fn Board.with_strings(self, take entries: List<Entry>, take shelf: List<Entry>) -> Board {
  proved require every entry in entries { entry.is_sound(@choice) }
  proved require every entry in shelf { entry.is_sound(@choice) }

  Board { ..copy self, entries, shelf }
}

pub fn Board.sources(self) -> List<Source> { @entries.map(entry => entry.source) }

pub data Setup { game: Text = "", languages: List<Language> = [] }

pub fn Board.setup(self) -> Setup { Setup { game: @game, languages: @languages } }

// Makes the edits that turned `shown` into `edited`, though the board may have changed meanwhile.
pub fn Board.configure(edit self, shown: Setup, edited: Setup) {
  // What wasn't edited stays as it is.
  claim identical(self, Board {
    ..old self,
    game: @game,
    languages: @languages,
    is_sample: @is_sample,
  })

  claim @game == if edited.game == shown.game { old @game } else { edited.game }
  claim if edited.languages == shown.languages { @languages == old @languages }

  // A lane goes just if it was taken away, and comes just if it was added.
  claim every lane in old @languages {
    @languages.has(lane) == (edited.languages.has(lane) or not shown.languages.has(lane))
  }

  claim every lane in @languages {
    (old @languages).has(lane) or (edited.languages.has(lane) and not shown.languages.has(lane))
  }

  claim every lane in edited.languages {
    shown.languages.has(lane) or any now in @languages { now.code == lane.code }
  }

  if edited.game != shown.game and edited.game != @game {
    @game = edited.game

    // A sample that's given another name has become someone's own.
    @is_sample = false
  }

  kept = shown.languages.filter(lane => edited.languages.has(lane))
  added = edited.languages.filter(lane => not shown.languages.has(lane))
  @languages.retain(lane => edited.languages.has(lane) or not shown.languages.has(lane))
  for lane in added {
    if not @languages.any(other => other.code == lane.code) { @languages.push(lane) }
  }

  // Taking a lane away and adding it again changes the order.
  if edited.languages != kept + added {
    @languages.sort_by(lane => edited.languages.find(lane) else edited.languages.size)
  }
}

// Edits the choice of placeholders as it now stands. Fails if that would list too many codes.
pub fn Board.choose(edit self, edits: Edits) {
  claim succeeds == ((old @choice).edited(edits).codes.size <= most_codes)
  claim if fails { identical(self, old self) } else { is_edited(old @choice, edits, @choice) }
  claim identical(self, Board { ..old self, entries: @entries, shelf: @shelf, choice: @choice })
  claim if succeeds {
    are_rechecked(old @entries, @choice, @entries) and are_rechecked(old @shelf, @choice, @shelf)
  }

  // Whatever is chosen, no translation is lost or altered, and no card is reviewed.
  claim keeps_all_work(old @entries, @entries) and keeps_all_work(old @shelf, @shelf)

  choice = @choice.edited(edits)
  if choice.codes.size > most_codes { fail CodeRefusal.too_many }
  @entries = @entries.map(entry => entry.rechecked(choice))
  @shelf = @shelf.map(entry => entry.rechecked(choice))
  @choice = choice
}

spec fn are_rechecked(before: [Entry], choice: Choice, after: [Entry]) -> Bool {
  after.size == before.size
    and every i in 0..before.size { is_rechecked(before[i], choice, after[i]) }
}

spec fn keeps_all_work(before: [Entry], after: [Entry]) -> Bool {
  after.size == before.size and every i in 0..before.size {
    every language: Text {
      (was, now) = (before[i].card(language), after[i].card(language))
      (now.text, now.earlier) == (was.text, was.earlier)
        and (now.stage == was.stage or (was.stage.is_approved and now.stage == :drafted))
    }
  }
}

// Names a card. It has the source's text as well as its label, so that work on one wording can't
// land on another if the board is updated meanwhile.
pub data CardId { language: Language, label: Text, source_text: Text }

pub fn CardId.of(entry: Entry, language: Language) -> CardId {
  CardId { language, label: entry.source.label, source_text: entry.source.text }
}

pub fn CardId.is_for(self, entry: Entry) -> Bool {
  entry.source.label == @label and entry.source.text == @source_text
}

pub fn Board.entry(self, id: CardId) -> read Entry? {
  @entries.first_where(entry => id.is_for(entry))
}

// Another module could put an unchecked review there, so this one is private.
fn Board.entry_to_edit(self, id: CardId) -> edit Entry? {
  @entries.first_where(entry => id.is_for(entry))
}

// Where the string that `id` names is, or none if it has been renamed, reworded or removed.
spec fn Board.place_of(self, id: CardId) -> Int? {
  @entries.find_where(
    entry => entry.source.label == id.label and entry.source.text == id.source_text
  )
}

// The game, its lanes, its shelf and its news are as they were, and so is its number of strings.
spec fn keeps_all_but_entries(was: Board, now: Board) -> Bool {
  identical(now, Board { ..was, entries: now.entries }) and now.entries.size == was.entries.size
}

spec fn keeps_all_but_entry(was: Board, now: Board, at: Int) -> Bool {
  keeps_all_but_entries(was, now)
    and every i in 0..was.entries.size { i == at or identical(now.entries[i], was.entries[i]) }
}

pub fn Board.move(edit self, id: CardId, to: Stage) {
  // The named card moves if it may, and nothing else changes.
  claim if (old self).place_of(id) is some(at) {
    (entry, language) = ((old @entries)[at], id.language.code)
    keeps_all_but_entry(old self, self, at)
      and keeps_other_lanes(entry, @entries[at], language)
      and succeeds == (entry.card(language).refusal(entry.source, to, @choice) is none)
      and (fails or is_moved(entry.card(language), to, @entries[at].card(language)))
  } else {
    fails :string_changed
  }

  claim if fails { identical(self, old self) }

  edit entry = @entry_to_edit(id) else fail Refusal.string_changed
  entry.move(id.language.code, to, @choice)
}

// Writes a card's text and moves it. A blank text just leaves it untranslated.
pub fn Board.save(edit self, id: CardId, text: Str, to: Stage) {
  // The named card gets just what was typed, and nothing else changes.
  claim if (old self).place_of(id) is some(at) {
    (entry, language) = ((old @entries)[at], id.language.code)
    keeps_all_but_entry(old self, self, at)
      and keeps_other_lanes(entry, @entries[at], language)
      and succeeds == can_save(entry.card(language), entry.source, text, to, @choice)
      and (fails or is_saved(entry.card(language), text, to, @entries[at].card(language)))
  } else {
    fails :string_changed
  }

  claim if fails { identical(self, old self) }

  edit entry = @entry_to_edit(id) else fail Refusal.string_changed
  var written = entry
  written.write(id.language.code, text)
  if not is_blank(text) { written.move(id.language.code, to, @choice) }
  entry = written
}

spec fn can_save(was: Card, source: Source, text: Str, to: Stage, choice: Choice) -> Bool {
  is_blank(text) or match to {
    :untranslated | :drafted => true
    :reviewed => source.accepts(text, choice)
    :seen => was.stage.is_approved and text == was.text
  }
}

spec fn is_saved(was: Card, text: Str, to: Stage, now: Card) -> Bool {
  if is_blank(text) {
    is_moved(was, :untranslated, now)
  } else {
    is_moved(Card { ..was, text }, to, now)
  }
}

// Reviews the drafts of these entries that are ready, unless they've changed since they were shown.
pub fn Board.review_all(edit self, language: Str, shown: [Entry]) {
  claim keeps_all_but_entries(old self, self)

  // Nothing changes but a ready draft that was shown just as it stands, and that's only reviewed.
  claim every i in 0..@entries.size {
    (was, now) = ((old @entries)[i], @entries[i])
    identical(now, was)
      or (is_chosen(was, language, shown, @choice) and is_reviewed(was, now, language))
  }

  // None of those is left out.
  claim succeeds
  claim if shown.all_distinct(entry => entry.source.label) {
    every i in 0..@entries.size {
      (was, now) = ((old @entries)[i], @entries[i])
      if is_chosen(was, language, shown, @choice) { is_reviewed(was, now, language) }
    }
  }

  by_label = Map.of(shown, entry => (entry.source.label, (entry.source, entry.card(language))))
  for edit entry in @entries {
    if by_label.get(entry.source.label) == (entry.source, entry.card(language))
        and entry.can_be_reviewed_in_bulk(language, @choice) {
      entry.move(language, :reviewed, @choice)
    }
  }
}

spec fn is_chosen(entry: Entry, language: Str, shown: [Entry], choice: Choice) -> Bool {
  entry.can_be_reviewed_in_bulk(language, choice) and any other in shown {
    other.source == entry.source and other.card(language) == entry.card(language)
  }
}

spec fn is_reviewed(was: Entry, now: Entry, language: Str) -> Bool {
  keeps_other_lanes(was, now, language)
    and is_moved(was.card(language), :reviewed, now.card(language))
}

pub fn Board.annotate(edit self, id: CardId, limit: Limit?, note: Str) {
  // The named string gets this limit and note. The only cards that change are its own that no
  // longer fit, which go back to Drafted.
  claim if (old self).place_of(id) is some(at) {
    entry = (old @entries)[at]
    succeeds
      and keeps_all_but_entry(old self, self, at)
      and @entries[at].source == Source { ..entry.source, limit, note }
      and carries(entry, @entries[at])
  } else {
    fails :string_changed and identical(self, old self)
  }

  edit entry = @entry_to_edit(id) else fail Refusal.string_changed
  entry = entry.carried(Source { ..copy entry.source, limit, note })
}

pub fn Board.take_translations(
  edit self,
  language: Str,
  offers: [Offer],
  shown: [OverwrittenDraft],
) {
  claim keeps_all_but_entries(old self, self)

  take_as_previewed(edit @entries, language, offers, shown, @choice)
}

// One card that a replacement changes.
pub data ReplacedCard { source: Source, before: Card, after: Card }

fn replaced_card(
  entry: Entry,
  language: Str,
  replacement: Replacement,
  choice: Choice,
) -> ReplacedCard? {
  if is_blank(entry.source.text) { return none }
  before = entry.card(language)
  after = before.replaced(replacement, entry.source, choice)
  if after == before { none } else { ReplacedCard { source: entry.source, before, after } }
}

// What a replacement would do to a lane. One that has been taken away has no cards to change.
pub fn Board.replace_preview(self, lane: Language, replacement: Replacement) -> List<ReplacedCard> {
  // It has just the cards whose text would change, in the source's order.
  spec changing = @entries.filter(entry => would_change(entry, lane.code, replacement))
  claim if @languages.has(lane) {
    result.size == changing.size and every i in 0..result.size {
      ReplacedCard { source, before, after } = result[i]
      source == changing[i].source
        and before == changing[i].card(lane.code)
        and is_replaced(before, replacement, source, @choice, after)
    }
  } else {
    result.is_empty()
  }

  if not @languages.has(lane) { return [] }
  @entries.filter_map(entry => replaced_card(entry, lane.code, replacement, @choice))
}

spec fn would_change(entry: Entry, language: Str, replacement: Replacement) -> Bool {
  card = entry.card(language)
  not is_blank(entry.source.text)
    and card.stage is :drafted | :reviewed | :seen
    and card.text.replace(replacement.find, replacement.put_in) != card.text
}

// Another tab has changed what the replacement would do.
pub data CardsChanged {}

// Makes a replacement throughout a lane, unless what that would do has changed since `shown` was
// previewed.
pub fn Board.replace(edit self, lane: Language, replacement: Replacement, shown: [ReplacedCard]) {
  claim succeeds == ((old self).replace_preview(lane, replacement) == shown)
  claim if fails { identical(self, old self) }

  // No source string changes, nor another lane, nor what's kept for removed strings.
  claim keeps_all_but_entries(old self, self)
  claim every i in 0..@entries.size { keeps_other_lanes((old @entries)[i], @entries[i], lane.code) }

  // Only the cards that were shown change, and each ends up just as it was shown.
  claim every i in 0..@entries.size {
    (was, now) = ((old @entries)[i], @entries[i])
    identical(now, was) or any listed in shown { is_as_listed(was, now, lane.code, listed) }
  }

  claim every listed in shown {
    fails or any i in 0..@entries.size {
      is_as_listed((old @entries)[i], @entries[i], lane.code, listed)
    }
  }

  if @replace_preview(lane, replacement) != shown { fail CardsChanged {} }
  if shown.is_empty() { return }
  for edit entry in @entries {
    if replaced_card(entry, lane.code, replacement, @choice) is not none {
      entry.replace(lane.code, replacement, @choice)
    }
  }

  prove every i in 0..@entries.size {
    if replaced_card((old @entries)[i], lane.code, replacement, @choice) is some(listed) {
      is_as_listed((old @entries)[i], @entries[i], lane.code, listed)
    }
  }

  prove every listed in shown {
    any i in 0..@entries.size {
      replaced_card((old @entries)[i], lane.code, replacement, @choice) == listed
    }
  }
}

spec fn is_as_listed(was: Entry, now: Entry, language: Str, listed: ReplacedCard) -> Bool {
  listed.source == was.source
    and listed.before == was.card(language)
    and listed.after == now.card(language)
}

// The next card in the lane that isn't ready, going round to the top if need be.
pub fn Board.next_to_do(self, after: CardId) -> CardId? {
  entries = @translatable()
  at = try entries.find_where(entry => after.is_for(entry))
  others = entries[at + 1..] + entries[..at]
  next = try others.first_where(entry => not entry.card(after.language.code).stage.is_approved)
  CardId.of(next, after.language)
}

// A blank string has nothing to translate, so it gets no card.
pub fn Board.translatable(self) -> List<Entry> {
  @entries.filter(entry => not is_blank(entry.source.text))
}

// The strings that go on a language's worksheet.
pub fn Board.left_to_do(self, language: Str) -> List<Entry> {
  claim result == @entries.filter(entry => is_to_do(entry, language))

  @entries.filter(
    entry => not is_blank(entry.source.text) and not entry.card(language).stage.is_approved
  )
}

spec fn is_to_do(entry: Entry, language: Str) -> Bool {
  has_card_at(entry, language, :untranslated) or has_card_at(entry, language, :drafted)
}

spec fn has_card_at(entry: Entry, language: Str, stage: Stage) -> Bool {
  not is_blank(entry.source.text) and entry.card(language).stage == stage
}

pub fn at_stage(entries: [Entry], language: Str, stage: Stage) -> List<Entry> {
  entries.filter(entry => entry.card(language).stage == stage)
}

// How many of a language's cards are at each stage.
pub type Tally { counts: List<Int> }

pub fn Board.tally(self, language: Str) -> Tally {
  claim result.counts.size == Stage.all.size
  claim every stage: Stage {
    result.at(stage) == @entries.count(entry => has_card_at(entry, language, stage))
  }

  stages = @translatable().map(entry => entry.card(language).stage)
  Tally { counts: Stage.all.map(stage => stages.count(other => other == stage)) }
}

pub fn Tally.at(self, stage: Stage) -> Int { @counts[Int(stage)] }
pub fn Tally.ready(self) -> Int { @at(:reviewed) + @at(:seen) }
pub fn Tally.to_do(self) -> Int { @at(:untranslated) + @at(:drafted) }
pub fn Tally.total(self) -> Int { @counts.sum() }

// The number on a worksheet's button is the number of strings that go on it.
pub proof fn counts_what_is_left(board: Board, language: Str) {
  claim board.tally(language).to_do() == board.left_to_do(language).size

  to_do_is_two_stages(board.entries, language)
}

proof fn to_do_is_two_stages(entries: [Entry], language: Str) {
  claim entries.count(entry => is_to_do(entry, language))
    == entries.count(entry => has_card_at(entry, language, :untranslated))
      + entries.count(entry => has_card_at(entry, language, :drafted))

  if entries.size > 0 { to_do_is_two_stages(entries[..entries.size - 1], language) }
}

// Every string, in the source's order, as it goes into the game.
pub fn Board.exported(self, language: Str) -> List<Source> {
  claim result.size == @entries.size
  claim every i in 0..result.size {
    (result[i].label, result[i].path) == (@entries[i].source.label, @entries[i].source.path)
      and result[i].text == @entries[i].exported(language)
  }

  claim every i in 0..result.size {
    is_safe_for_game(@entries[i].source, result[i].text, @choice)
  }

  @entries.map(entry => Source {
    label: entry.source.label,
    text: entry.exported(language),
    path: entry.source.path,
  })
}

// The game never gets a damaged placeholder, or a translation that's too long. Nor does a
// translator add a sign that the game would take for a broken code.
spec fn is_safe_for_game(source: Source, text: Str, choice: Choice) -> Bool {
  is_permutation(placeholders.find(source.text, choice), placeholders.find(text, choice))
    and (text == source.text or source.fits(text))
    and every sign: Sign {
      if reserves(source.text, sign, choice) {
        stray_count(text, sign, choice) <= stray_count(source.text, sign, choice)
      }
    }
}
