// Takes in the translations that a volunteer sends back, which may have been written before the
// latest update.
import ./card { Card, Earlier }
import ./entry { Entry, keeps_other_lanes }
import ./pairing { pair }
import ./source { Source, is_blank }
import ./styles { Choice }

// `source` and `draft` are the wording and the translation that the translator saw, if their file
// says.
pub data Offer {
  label: Text,
  source: Text? = none,
  translation: Text,
  draft: Text = "",
  // Whether it's from a game's own sheet, and has the same cell for its translation and its
  // wording.
  repeats_game_wording: Bool = false,
}

// A game's own file has the original wherever there was no translation. That's the row's wording
// if it gives one, and otherwise today's. A worksheet leaves such a row blank.
fn Offer.is_still_original(self, today: Source) -> Bool {
  @repeats_game_wording or (@source is none and @translation == today.text)
}

// The string as it was when the row was sent out.
fn Offer.string(self) -> Source? { Source { label: @label, text: try @source } }

pub table Outcome | is_taken: Bool | explanation: Str {
  drafted         | true           | "to be drafted"
  flawed          | true           | "to be drafted, with a placeholder or length to mend"
  outdated        | true           | "to be drafted, though written for an earlier wording"
  unchanged       | false          | "already on the board"
  protected       | false          | "skipped, to keep reviewed or newer text"
  untranslated    | false          | "skipped, as blank or still the original"
  unknown         | false          | "skipped, as not on the board"
}

// The draft of the string with this label gives way to a row that didn't show it.
pub data OverwrittenDraft { label: Text, draft: Text, row: Offer }

// What became of each row, and the drafts that someone has to be warned about.
pub data Report { outcomes: List<Outcome>, overwritten: List<OverwrittenDraft> }

pub fn take_offers(
  edit entries: List<Entry>,
  language: Str,
  offers: [Offer],
  choice: Choice,
) -> Report {
  claim has_same_reviews(old entries, entries)
  claim every i in 0..entries.size { keeps_other_lanes((old entries)[i], entries[i], language) }

  // A card changes only to a draft from a row that's meant for it, so none is ever wiped.
  claim every i in 0..entries.size {
    takes_only_its_own((old entries)[i], entries[i], language, offers)
  }

  // A draft of today's wording is safe from rows that were written for another. So is an old
  // translation, unless the row was written to improve on it.
  claim every i in 0..entries.size {
    keeps_newer_draft((old entries)[i], entries[i], language, offers)
  }

  // A draft is replaced only by a row that showed it, or else both are reported.
  claim every i in 0..entries.size {
    loses_no_draft_unseen((old entries)[i], entries[i], language, offers, result.overwritten)
  }

  // Nothing is reported but a draft that's on the board, and a row for it that didn't show it.
  claim every overwritten in result.overwritten {
    any was in old entries { is_unseen_draft(overwritten, was, language, offers) }
  }

  // A row that's filled in for a string as it stands does reach its card, unless that's reviewed.
  claim every i in 0..entries.size {
    every k in 0..offers.size {
      if is_plainly_for(offers, k, old entries, i) {
        has_taken(entries[i].card(language), offers[k])
      }
    }
  }

  // Each row gets an outcome, and if they all say that it's skipped, nothing has changed.
  claim result.outcomes.size == offers.size
  claim identical(entries, old entries) or any outcome in result.outcomes { outcome.is_taken }

  positions = positions_for(entries, language, offers)
  cards = entries.map(entry => entry.card(language))
  var outcomes = List<Outcome>(), overwritten = List<OverwrittenDraft>()
  for k, row in offers {
    at = positions[k] else {
      outcomes.push(:unknown)
      continue
    }

    outcome = take_offer(edit entries[at], language, row, choice)
    outcomes.push(outcome)

    // This goes by the card as it was, since an earlier row may have had the same label.
    draft = cards[at].text
    is_unseen = cards[at].stage == :drafted and draft != row.draft and draft != row.translation
    if outcome.is_taken and is_unseen {
      overwritten.push(OverwrittenDraft { label: entries[at].source.label, draft, row })
    }
  }

  Report { outcomes, overwritten }
}

// What taking the offers would do.
pub fn preview(entries: List<Entry>, language: Str, offers: [Offer], choice: Choice) -> Report {
  var rehearsed = copy entries
  take_offers(edit rehearsed, language, offers, choice)
}

// Another tab has changed a draft that the rows would overwrite.
pub data DraftsChanged {}

// Takes the offers, unless the drafts that they replace have changed since `shown` was previewed.
pub fn take_as_previewed(
  edit entries: List<Entry>,
  language: Str,
  offers: [Offer],
  shown: [OverwrittenDraft],
  choice: Choice,
) {
  claim succeeds == (preview(old entries, language, offers, choice).overwritten == shown)
  claim if fails { identical(entries, old entries) }

  // No draft is replaced that neither its row nor the preview showed.
  claim entries.size == (old entries).size
  claim every i in 0..entries.size {
    loses_no_draft_unseen((old entries)[i], entries[i], language, offers, shown)
  }

  claim every i in 0..entries.size {
    every k in 0..offers.size {
      if succeeds and is_plainly_for(offers, k, old entries, i) {
        has_taken(entries[i].card(language), offers[k])
      }
    }
  }

  var taken = copy entries
  if take_offers(edit taken, language, offers, choice).overwritten != shown {
    fail DraftsChanged {}
  }

  entries = taken
}

// No review has been given, changed or taken away, in any language.
spec fn has_same_reviews(before: [Entry], after: [Entry]) -> Bool {
  before.size == after.size and every i in 0..before.size { keeps_reviews(before[i], after[i]) }
}

spec fn keeps_reviews(was: Entry, now: Entry) -> Bool {
  was.source == now.source and every code: Text {
    if was.card(code).stage.is_approved or now.card(code).stage.is_approved {
      now.card(code) == was.card(code)
    }
  }
}

spec fn takes_only_its_own(was: Entry, now: Entry, language: Str, offers: [Offer]) -> Bool {
  now.card(language) == was.card(language) or any offer in offers {
    is_meant_for(offer, was.source, offers) and is_draft_of(now.card(language), offer, was.source)
  }
}

// A row is meant for the string with its label, or for one with its text that has no row of its
// own.
spec fn is_meant_for(offer: Offer, source: Source, offers: [Offer]) -> Bool {
  has_own_row = any other in offers { other.label == source.label and other.source == source.text }
  offer.label == source.label or (offer.source == source.text and not has_own_row)
}

spec fn is_draft_of(card: Card, offer: Offer, source: Source) -> Bool {
  card.stage == :drafted
    and card.text == offer.translation
    and not is_blank(card.text)
    and not offer.repeats_game_wording
    and if is_stale(offer, source) {
      card.earlier?.source == offer.source and card.earlier?.translation == card.text
    }
}

spec fn is_stale(offer: Offer, source: Source) -> Bool {
  offer.source is some(wording) and wording != source.text
}

spec fn keeps_newer_draft(was: Entry, now: Entry, language: Str, offers: [Offer]) -> Bool {
  card = was.card(language)
  if card.stage == :drafted {
    now.card(language) == card or any offer in offers {
      improves_on_it = card.written_for(was.source) != was.source.text and offer.draft == card.text
      is_meant_for(offer, was.source, offers)
        and (improves_on_it or not is_stale(offer, was.source))
    }
  }
}

spec fn loses_no_draft_unseen(
  was: Entry,
  now: Entry,
  language: Str,
  offers: [Offer],
  shown: [OverwrittenDraft],
) -> Bool {
  (draft, text) = (was.card(language).text, now.card(language).text)
  was.card(language).stage != :drafted or text == draft or any row in offers {
    is_meant_for(row, was.source, offers)
      and row.translation == text
      and (row.draft == draft
        or shown.has(OverwrittenDraft { label: was.source.label, draft, row }))
  }
}

spec fn is_unseen_draft(
  overwritten: OverwrittenDraft,
  was: Entry,
  language: Str,
  offers: [Offer],
) -> Bool {
  OverwrittenDraft { label, draft, row } = overwritten
  label == was.source.label
    and was.card(language).stage == :drafted
    and draft == was.card(language).text
    and offers.has(row)
    and is_meant_for(row, was.source, offers)
    and row.draft != draft
    and row.translation != draft
}

// Whether row `k` is filled in for string `i` as it stands, and no other row or string has its
// label.
spec fn is_plainly_for(offers: [Offer], k: Int, entries: [Entry], i: Int) -> Bool {
  (offer, source) = (offers[k], entries[i].source)
  is_game_file = every other in offers { other.source is none }
  not is_blank(offer.translation)
    and not offer.repeats_game_wording
    and offer.label == source.label
    and (offer.source == source.text or (is_game_file and offer.translation != source.text))
    and (every j in 0..offers.size { j == k or offers[j].label != offer.label })
    and (every j in 0..entries.size { j == i or entries[j].source.label != source.label })
}

spec fn has_taken(card: Card, offer: Offer) -> Bool {
  card.stage.is_approved or card.text == offer.translation
}

// Which string each row is for. Rows whose strings have changed are paired just as in an update.
fn positions_for(entries: [Entry], language: Str, offers: [Offer]) -> List<Int?> {
  claim result.size == offers.size
  claim every k in 0..offers.size {
    if result[k] is some(i) {
      0 <= i < entries.size and is_meant_for(offers[k], entries[i].source, offers)
    }
  }

  claim every k in 0..offers.size {
    every i in 0..entries.size { result[k] == i or not is_plainly_for(offers, k, entries, i) }
  }

  sent = Set.of(offers.filter_map(offer => offer.string())).keys()
  gone = sent.filter(source => not entries.any(entry => entry.source.is_same_string(source)))
  open = List
    .filled_by(entries.size, at => at)
    .filter(at => may_have_changed(entries[at], language, offers))
  heirs = pair(gone, open.map(at => entries[at].source)).heirs

  // A string that may have changed has no row of its own.
  prove every at in open {
    source = entries[at].source
    every other in offers { other.label != source.label or other.source != source.text }
  }

  offers.map(offer => {
    by_label = entries.find_where(entry => entry.source.label == offer.label)
    if offer.string() is some(source) and gone.find(source) is some(j) {
      if heirs[j] is some(heir) { return open[heir] }

      // Its string was removed, and the label has passed to another row's.
      if open.has(try by_label) { return none }
    }

    by_label
  })
}

// Whether a string could be what some row's has become. It isn't if it has a row of its own, or if
// the sheet knows neither its label nor its translation, as when it was reviewed at the time.
fn may_have_changed(entry: Entry, language: Str, offers: [Offer]) -> Bool {
  (source, text) = (entry.source, entry.card(language).text)
  labeled = offers.filter(offer => offer.label == source.label)
  if not labeled.is_empty() { return labeled.all(offer => offer.source != source.text) }
  text.is_empty()
    or offers.any(it => it.source == source.text and (it.draft == text or it.translation == text))
}

fn take_offer(edit entry: Entry, language: Str, offer: Offer, choice: Choice) -> Outcome {
  claim keeps_reviews(old entry, entry)

  (card, text) = (entry.card(language), offer.translation)
  if is_blank(text) or offer.is_still_original(entry.source) { return :untranslated }
  if text == card.text { return :unchanged }
  if card.stage.is_approved { return :protected }

  if offer.source is some(source) and source != entry.source.text {
    improves_on_it = card.is_outdated(entry.source) and offer.draft == card.text
    if card.stage == :drafted and not improves_on_it { return :protected }
    entry.write_outdated(language, Earlier { source, translation: text })
    return :outdated
  }

  entry.write(language, text)
  if entry.source.accepts(text, choice) { :drafted } else { :flawed }
}
