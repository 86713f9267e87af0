// What another choice of placeholders would do, to tell someone before they make it.
import ./board { Board }
import ./changes { Change }
import ./entry { Entry }
import ./placeholders { find, surplus }
import ./styles { Choice, Style }

// For each switch, how many strings would have other placeholders if just that one were flipped.
pub fn count_affected(entries: [Entry], choice: Choice) -> Map<Style, Int> {
  readings = entries.map(entry => (entry.source.text[..], find(entry.source.text, choice)))
  Map.of(Style.all, style => {
    flipped = choice.flipped(style)
    (style, readings.count(((text, found)) => find(text, flipped) != found))
  })
}

// How many of a language's cards would go back to Drafted.
pub fn count_sent_back(entries: [Entry], language: Str, choice: Choice) -> Int {
  // It's just the cards that saving would change.
  claim result
    == entries.count(entry => entry.rechecked(choice).card(language) != entry.card(language))

  entries.count(entry => {
    card = entry.card(language)
    card.stage.is_approved and not entry.source.accepts(card.text, choice)
  })
}

// The languages that have cards but no lane.
pub fn codes_taken_away(board: Board) -> List<Text> {
  codes = [board.entries[..], board.shelf[..]].flat_map(
    entries => entries.flat_map(entry => entry.cards.keys())
  )
  Set.of(codes).keys().filter(code => not board.languages.any(lane => lane.code == code))
}

// A style that the game may need, and what in the string with this label suggests it.
pub data Hint { key style: Style, label: Text, example: Text }

// The styles that are off, but would change the placeholders of an added or reworded string.
pub fn hints(changes: [Change], choice: Choice) -> List<Hint> {
  Style.all.filter_map(style => hint_for(style, changes, choice))
}

fn hint_for(style: Style, changes: [Change], choice: Choice) -> Hint? {
  if choice.has(style) { return none }
  flipped = choice.flipped(style)
  source = (try changes.first_where(
    change => change.kind is :added | :reworded
      and reads_differently(change.source.text, choice, flipped)
  )).source

  // A style may only take a placeholder away, as Square brackets does in "[[b]".
  gained = surplus(find(source.text, flipped), find(source.text, choice))
  Hint { style, label: source.label, example: gained.first() else source.text }
}

fn reads_differently(text: Str, choice: Choice, other: Choice) -> Bool {
  find(text, choice) != find(text, other)
}
