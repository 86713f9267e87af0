// Finds translations to start from. It's how the work on a string is found again after both its
// label and its text have changed, which an update can only report as one removed and one added.
import unicode
import ./board { Board, CardId }
import ./entry { Entry }

const most_suggested = 3
const least_percent_shared = 50

// Translated strings whose words are like this card's, with the closest first. Ahead of those goes
// any translation that this very string has on the shelf, since there's no other way to reach it.
pub fn suggestions(board: Board, id: CardId) -> List<Entry> {
  wanted = words(id.source_text)
  var found = List<(Int, Entry)>()
  for entry in board.entries.filter(it => not id.is_for(it)) + board.shelf {
    if entry.card(id.language.code).stage == :untranslated { continue }
    percent = percent_shared(wanted, words(entry.source.text))
    if id.is_for(entry) or percent >= least_percent_shared { found.push((percent, entry)) }
  }

  found.sort_by(((percent, entry)) => (not id.is_for(entry), -percent))
  found.truncate(most_suggested)
  found.map(((_, entry)) => entry)
}

fn words(text: Str) -> Set<Text> {
  parts = unicode.split_where(text, char => not unicode.is_word_char(char))
  Set.of(parts.filter(part => not part.is_empty()).map(unicode.lower))
}

fn percent_shared(a: Set<Text>, b: Set<Text>) -> Int {
  if a.is_empty() { 0 } else { 200 * a.count(word => b.has(word)) / (a.size + b.size) }
}
