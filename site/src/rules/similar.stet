// Finds translations to start from. It's how the work on a string is found again after both its
// label and its text have changed, which an update can only report as one removed and one added.
import unicode
import ./board { Board, CardId }
import ./entry { Entry }

const most_suggested = 3
const least_percent_shared = 50

// `wording` is what the translation was written for. It's old if its string has been reworded
// since.
pub data Suggestion { label: Text, wording: Text, translation: Text, is_old: Bool }

// Translated strings whose words are like this card's, with the closest first. Ahead of those goes
// any translation that this very string has on the shelf, since there's no other way to reach it.
pub fn suggestions(board: Board, id: CardId) -> List<Suggestion> {
  claim every suggestion in result {
    (any entry in board.entries { is_true_to(suggestion, entry, id.language.code) })
      or (any entry in board.shelf { is_true_to(suggestion, entry, id.language.code) })
  }

  wanted = words(id.source_text)
  var found = List<(Int, Entry)>()
  for entry in board.entries.filter(it => not id.is_for(it)) + board.shelf {
    invariant every pair in found { board.entries.has(pair.1) or board.shelf.has(pair.1) }

    if entry.card(id.language.code).stage == :untranslated { continue }
    percent = percent_shared(wanted, words(entry.source.text))
    if id.is_for(entry) or percent >= least_percent_shared { found.push((percent, entry)) }
  }

  found.sort_by(((percent, entry)) => (not id.is_for(entry), -percent))
  found.truncate(most_suggested)
  found.map(((_, entry)) => suggestion_from(entry, id.language.code))
}

fn suggestion_from(entry: Entry, language: Str) -> Suggestion {
  (source, card) = (entry.source, entry.card(language))
  Suggestion {
    label: source.label,
    wording: card.wording(source),
    translation: card.text,
    is_old: card.is_outdated(source),
  }
}

spec fn is_true_to(suggestion: Suggestion, entry: Entry, language: Str) -> Bool {
  (source, card) = (entry.source, entry.card(language))
  (suggestion.label, suggestion.translation) == (source.label, card.text)
    and suggestion.wording == card.written_for(source)
    and suggestion.is_old == (suggestion.wording != source.text)
}

fn words(text: Str) -> Set<Text> {
  parts = unicode.split_where(text, char => not unicode.is_word_char(char))
  Set.of(parts.filter(part => not part.is_empty()).map(unicode.lower))
}

fn percent_shared(a: Set<Text>, b: Set<Text>) -> Int {
  if a.is_empty() { 0 } else { 200 * a.count(word => b.has(word)) / (a.size + b.size) }
}
