// A cell's line ends depend on how its file arrived, since pasting turns each of them into "\n". So
// a cell that differs from one of the board's texts only in those is given the board's.
import ../rules/board { Board }
import ../rules/pairing { pair }
import ../rules/source { Source, has_line_break }

pub fn plain(text: Str) -> Text { text.replace("\r\n", "\n").replace("\r", "\n") }

pub fn are_alike(a: Str, b: Str) -> Bool { plain(a) == plain(b) }

fn plain_source(source: Source) -> Source {
  Source { label: source.label, text: plain(source.text) }
}

pub fn restore_in_source(take file: List<Source>, board: Board) -> List<Source> {
  before = board.sources().filter(it => has_line_break(it.text))
  past = past_strings(board)
  if not (before + past + file).any(it => it.text.has('\r')) { return file }

  // The board's strings may differ only in their line ends too, so each takes those of its own
  // origin.
  places = List.filled_by(file.size, at => at).filter(at => has_line_break(file[at].text))
  after = places.map(at => plain_source(file[at]))
  origins = pair(before.map(plain_source), after).origins
  own_past = Map.of(past, it => (plain_source(it), it.text))
  twins = Map.of(before, it => (plain(it.text), it.text))
  for i, source in after {
    if origins[i] is some(j) and are_alike(before[j].text, source.text) {
      file[places[i]].text = before[j].text
    } else if (own_past.get(source) else twins.get(source.text)) is some(text) {
      file[places[i]].text = text
    }
  }

  file
}

// The wordings that a label may go back to, and find its translations.
fn past_strings(board: Board) -> List<Source> {
  var past = List<Source>()
  for entry in board.entries {
    for _, card in entry.cards {
      if card.earlier is some(earlier) {
        past.push(Source { label: entry.source.label, text: earlier.source })
      }
    }
  }

  past + board.shelf.map(entry => entry.source)
}
