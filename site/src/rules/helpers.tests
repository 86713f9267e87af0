import ../formats/formats
import ../formats/incoming { Incoming }
import ./board { Board, CardId, Language }
import ./card { Stage }
import ./offers { Offer, Outcome, preview }
import ./source { Source }
import ./styles { Choice, Style, first_three }

pub const french = Language { code: "fr", name: "French" }
pub const german = Language { code: "de", name: "German" }

// Reads "a=Yes b=No".
pub fn strings(text: Str) -> List<Source> {
  text.words().list().map(word => Source { label: word.cut('=').0, text: word.cut('=').1 else "" })
}

// The first three styles, with these switches flipped.
pub fn flipping(flipped: [Style]) -> Choice {
  Choice { styles: Set.of(Style.all.filter(style => first_three.has(style) != flipped.has(style))) }
}

// Builds a text from drawn numbers, each of which picks a scrap.
pub fn joined(scraps: [Str], picks: [u8]) -> Text {
  picks.map(pick => scraps[pick % scraps.size]).join("")
}

// Gives the card of the board's string `at` a text, and takes it to a stage.
pub fn set_card(edit board: Board, at: Int, text: Str, to: Stage, language: Language = french) {
  id = CardId.of(board.entries[at], language)
  if to == :seen { board.save(id, text, :reviewed) }
  board.save(id, text, to)
}

// Previews returned rows and adds them to the French lane. Returns what became of each.
pub fn bring_back(edit board: Board, rows: [Offer]) -> List<Outcome> {
  report = preview(board.entries, "fr", rows, board.choice)
  board.take_translations("fr", rows, report.overwritten)
  report.outcomes
}

// The board once this game's file is its source.
pub fn with_source(board: Board, file: Str) -> Board {
  Incoming { file: formats.read(file) }.applied_to(board)
}
