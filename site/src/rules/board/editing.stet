// Work on cards: moving, writing and reviewing them, and giving their strings limits and notes.
part of board

// Another module could put an unchecked review there, so this one is private.
fn Board.entry_to_edit(self, id: CardId) -> edit Entry? {
  @entries.first_where(entry => id.is_for(entry))
}

// Where the string that `id` names is, or none if it has been renamed, reworded or removed.
spec fn Board.place_of(self, id: CardId) -> Int? {
  @entries.find_where(
    entry => entry.source.label == id.label and entry.source.text == id.source_text
  )
}

spec fn keeps_all_but_entry(was: Board, now: Board, at: Int) -> Bool {
  keeps_all_but_entries(was, now)
    and every i in 0..was.entries.size { i == at or identical(now.entries[i], was.entries[i]) }
}

pub fn Board.move(edit self, id: CardId, to: Stage) {
  // The named card moves if it may, and nothing else changes.
  claim if (old self).place_of(id) is some(at) {
    (entry, language) = ((old @entries)[at], id.language.code)
    keeps_all_but_entry(old self, self, at)
      and keeps_other_lanes(entry, @entries[at], language)
      and succeeds == (entry.card(language).refusal(entry.source, to, @choice) is none)
      and (fails or is_moved(entry.card(language), to, @entries[at].card(language)))
  } else {
    fails :string_changed
  }

  claim if fails { identical(self, old self) }

  edit entry = @entry_to_edit(id) else fail Refusal.string_changed
  entry.move(id.language.code, to, @choice)
}

// Writes a card's text and moves it. A blank text just leaves it untranslated.
pub fn Board.save(edit self, id: CardId, text: Str, to: Stage) {
  // The named card gets just what was typed, and nothing else changes.
  claim if (old self).place_of(id) is some(at) {
    (entry, language) = ((old @entries)[at], id.language.code)
    keeps_all_but_entry(old self, self, at)
      and keeps_other_lanes(entry, @entries[at], language)
      and succeeds == can_save(entry.card(language), entry.source, text, to, @choice)
      and (fails or is_saved(entry.card(language), text, to, @entries[at].card(language)))
  } else {
    fails :string_changed
  }

  claim if fails { identical(self, old self) }

  edit entry = @entry_to_edit(id) else fail Refusal.string_changed
  var written = entry
  written.write(id.language.code, text)
  if not is_blank(text) { written.move(id.language.code, to, @choice) }
  entry = written
}

spec fn can_save(was: Card, source: Source, text: Str, to: Stage, choice: Choice) -> Bool {
  is_blank(text) or match to {
    :untranslated | :drafted => true
    :reviewed => source.accepts(text, choice)
    :seen => was.stage.is_approved and text == was.text
  }
}

spec fn is_saved(was: Card, text: Str, to: Stage, now: Card) -> Bool {
  if is_blank(text) {
    is_moved(was, :untranslated, now)
  } else {
    is_moved(Card { ..was, text }, to, now)
  }
}

// Reviews the drafts of these entries that are ready, unless they've changed since they were shown.
pub fn Board.review_all(edit self, language: Str, shown: [Entry]) {
  claim keeps_all_but_entries(old self, self)

  // Nothing changes but a ready draft that was shown just as it stands, and that's only reviewed.
  claim every i in 0..@entries.size {
    (was, now) = ((old @entries)[i], @entries[i])
    identical(now, was)
      or (is_chosen(was, language, shown, @choice) and is_reviewed(was, now, language))
  }

  // None of those is left out.
  claim succeeds
  claim if shown.all_distinct(entry => entry.source.label) {
    every i in 0..@entries.size {
      (was, now) = ((old @entries)[i], @entries[i])
      if is_chosen(was, language, shown, @choice) { is_reviewed(was, now, language) }
    }
  }

  by_label = Map.of(shown, entry => (entry.source.label, (entry.source, entry.card(language))))
  for edit entry in @entries {
    if by_label.get(entry.source.label) == (entry.source, entry.card(language))
        and entry.can_be_reviewed_in_bulk(language, @choice) {
      entry.move(language, :reviewed, @choice)
    }
  }
}

spec fn is_chosen(entry: Entry, language: Str, shown: [Entry], choice: Choice) -> Bool {
  entry.can_be_reviewed_in_bulk(language, choice) and any other in shown {
    other.source == entry.source and other.card(language) == entry.card(language)
  }
}

spec fn is_reviewed(was: Entry, now: Entry, language: Str) -> Bool {
  keeps_other_lanes(was, now, language)
    and is_moved(was.card(language), :reviewed, now.card(language))
}

pub fn Board.annotate(edit self, id: CardId, limit: Limit?, note: Str) {
  // The named string gets this limit and note. The only cards that change are its own that no
  // longer fit, which go back to Drafted.
  claim if (old self).place_of(id) is some(at) {
    entry = (old @entries)[at]
    succeeds
      and keeps_all_but_entry(old self, self, at)
      and @entries[at].source == Source { ..entry.source, limit, note }
      and carries(entry, @entries[at])
  } else {
    fails :string_changed and identical(self, old self)
  }

  edit entry = @entry_to_edit(id) else fail Refusal.string_changed
  entry = entry.carried(Source { ..copy entry.source, limit, note })
}

// Drafts the rows of a returned file.
pub fn Board.take_translations(
  edit self,
  language: Str,
  offers: [Offer],
  shown: [OverwrittenDraft],
) {
  claim keeps_all_but_entries(old self, self)

  take_as_previewed(edit @entries, language, offers, shown, @choice)
}
