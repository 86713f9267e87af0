// Takes in the translations that a volunteer sends back, which may have been written before the
// latest update.
import ./card { Earlier }
import ./entry { Entry }
import ./source { is_blank }

// `source` is the wording that the translator saw, if their file says.
pub data Offer { label: Text, source: Text? = none, translation: Text }

pub table Outcome | is_taken: Bool | explanation: Str {
  drafted         | true           | "to be drafted"
  flawed          | true           | "to be drafted, with a placeholder or length to mend"
  outdated        | true           | "to be drafted, though written for an earlier wording"
  unchanged       | false          | "already on the board"
  protected       | false          | "skipped, to keep reviewed or newer text"
  untranslated    | false          | "skipped, as blank or still the original"
  unknown         | false          | "skipped, as not on the board"
}

// Returns what became of each offer.
pub fn take_offers(edit entries: List<Entry>, language: Str, offers: [Offer]) -> List<Outcome> {
  claim has_same_reviews(old entries, entries)

  var outcomes = List<Outcome>()
  for offer in offers {
    outcomes.push(
      if position_for(entries, offers, offer) is some(at) {
        take_offer(edit entries[at], language, offer)
      } else {
        :unknown
      }
    )
  }

  outcomes
}

// No review has been given, changed or taken away, in any language.
spec fn has_same_reviews(before: [Entry], after: [Entry]) -> Bool {
  before.size == after.size and every i in 0..before.size { keeps_reviews(before[i], after[i]) }
}

spec fn keeps_reviews(was: Entry, now: Entry) -> Bool {
  was.source == now.source and every code: Text {
    if was.card(code).stage.is_approved or now.card(code).stage.is_approved {
      now.card(code) == was.card(code)
    }
  }
}

// As in an update, the text counts for more than the label, unless several strings have that text.
fn position_for(entries: [Entry], offers: [Offer], offer: Offer) -> Int? {
  by_label = entries.find_where(entry => entry.source.label == offer.label)
  source = offer.source else return by_label
  if by_label is some(at) and entries[at].source.text == source { return at }
  if entries.count(entry => entry.source.text == source) != 1 { return by_label }
  by_text = try entries.find_where(entry => entry.source.text == source)

  // A string that has a row of its own is a twin of this row's string, and not a rename of it.
  label = entries[by_text].source.label
  is_twin = offers.any(other => other.label == label and other.source == source)
  if is_twin { by_label } else { by_text }
}

fn take_offer(edit entry: Entry, language: Str, offer: Offer) -> Outcome {
  claim keeps_reviews(old entry, entry)

  (card, text) = (entry.card(language), offer.translation)

  // A game's own file has the original wherever there was no translation.
  is_fallback = offer.source is none and text == entry.source.text
  if is_blank(text) or is_fallback { return :untranslated }
  if text == card.text { return :unchanged }
  if card.stage.is_approved { return :protected }

  if offer.source is some(source) and source != entry.source.text {
    if card.stage == :drafted and not card.is_outdated() { return :protected }
    entry.write_outdated(language, Earlier { source, translation: text })
    return :outdated
  }

  entry.write(language, text)
  if entry.source.accepts(text) { :drafted } else { :flawed }
}
