// The board that a first visit shows. It's a small game that has just had its first update.
import ../formats/lines
import ../rules/board { Board, CardId, Language }
import ../rules/card { Stage }
import ../rules/update { updated }

const version_1: Str = embed "version1.txt"
const version_2: Str = embed "version2.txt"

// A further update, for a visitor to try.
pub const version_3: Str = embed "version3.txt"

// Each is a label, its stage and its translation.
type Work = List<(Text, Stage, Text)>

const french: Work = [
  ("menu.start", :seen, "Lever l'ancre"),
  ("menu.options", :seen, "Options"),
  ("menu.quit", :seen, "Quitter"),
  ("hud.fare", :reviewed, "Tarif : %d pièces"),
  ("hud.night", :reviewed, `Nuit {n} sur {total}`),
  ("heron.hello", :drafted, `Bonsoir, {joueur}. Reste-t-il une place ?`),
  ("heron.thanks", :reviewed, "Gardez la monnaie."),
  ("tip.lantern", :seen, `Maintenez {button} pour allumer la lanterne.`),
  ("shop.sold", :seen, "Épuisé"),
  ("shop.bait", :reviewed, "Appâts frais"),
  ("end.summary", :reviewed, `Vous avez ramené <b>{count}</b> passagers.`),
]

const german: Work = [
  ("menu.start", :seen, "Leinen los"),
  ("menu.options", :reviewed, "Optionen"),
  ("menu.quit", :seen, "Beenden"),
  ("hud.fare", :reviewed, "Fahrpreis: %d Münzen"),
  ("hud.night", :reviewed, `Nacht {n} von {total}`),
  ("heron.thanks", :drafted, "Stimmt so."),
  ("otter.lost", :reviewed, `Ich habe {item} an der alten Mühle verloren.`),
  ("shop.sold", :drafted, "Leider ausverkauft"),
]

const ukrainian: Work = [
  ("menu.start", :reviewed, "Відчалити"),
  ("menu.options", :reviewed, "Налаштування"),
  ("menu.quit", :drafted, "Вийти"),
  ("hud.night", :drafted, `Ніч {n} з {total}`),
]

pub fn sample_board() -> Board {
  build() catch _ { panic("the sample breaks the board's rules") }
}

fn build() -> Board {
  var first = updated(Board(game: "Moonlit Ferry"), lines.read(version_1))
  first.is_sample = true
  add_lane(edit first, Language { code: "fr", name: "French" }, french)
  add_lane(edit first, Language { code: "de", name: "German" }, german)
  add_lane(edit first, Language { code: "uk", name: "Ukrainian" }, ukrainian)
  updated(first, lines.read(version_2))
}

fn add_lane(edit board: Board, language: Language, work: Work) {
  board.languages.push(language)
  for (label, stage, text) in work {
    entry = board.entries.first_where(it => it.source.label == label)
      else panic("the sample has no such label")
    id = CardId.of(entry, language)
    if stage == :seen { board.save(id, text, :reviewed) }
    board.save(id, text, stage)
  }
}
