// What another choice of placeholders would do, to tell someone before they make it.
import ./board { Board }
import ./entry { Entry, is_rechecked }
import ./placeholders { find }
import ./source { Source }
import ./styles { Choice, Style }

// How many strings would have other placeholders if just this switch were flipped.
pub fn count_affected(entries: [Entry], choice: Choice, style: Style) -> Int {
  flipped = choice.flipped(style)
  entries.count(entry => find(entry.source.text, flipped) != find(entry.source.text, choice))
}

// How many of a language's cards would go back to Drafted.
pub fn count_sent_back(entries: [Entry], language: Str, choice: Choice) -> Int {
  claim result == entries.count(entry => goes_back(entry, language, choice))

  entries.count(entry => goes_back(entry, language, choice))
}

fn goes_back(entry: Entry, language: Str, choice: Choice) -> Bool {
  // It's just the cards that saving would change.
  claim every now: Entry {
    if is_rechecked(entry, choice, now) { result == (now.card(language) != entry.card(language)) }
  }

  card = entry.card(language)
  card.stage.is_approved and not entry.source.accepts(card.text, choice)
}

// The languages that have cards but no lane.
pub fn codes_taken_away(board: Board) -> List<Text> {
  codes = [board.entries[..], board.shelf[..]].flat_map(
    entries => entries.flat_map(entry => entry.cards.keys())
  )
  Set.of(codes).keys().filter(code => not board.languages.any(lane => lane.code == code))
}
