// What a card shows on the board.
import icons { Icon }
import ../rules/board { Language }
import ../rules/entry { Entry }
import ../rules/source { Source, length }
import ./game_text { GameText, Rewording }
import ./wording

pub view CardFace(entry: Entry, language: Language) {
  live card = entry.card(language.code)

  <article class="string-card">
    <header>
      <span class="label">{entry.source.label}</span>
      <Length source={entry.source} text={@card.text}/>
    </header>
    <div class="source">
      if @card.earlier is some(earlier) {
        <Rewording before={earlier.source} after={entry.source.text}/>
      } else {
        <GameText text={entry.source.text}/>
      }
    </div>
    if @card.earlier is some(earlier) {
      <p class="old"><small>"Old translation"</small><GameText text={earlier.translation}/></p>
    }
    if @card.stage != :untranslated {
      if not @card.is_outdated() { <p class="translation"><GameText text={@card.text}/></p> }
      <Problems source={entry.source} text={@card.text}/>
    }
  </article>
}

pub view Problems(source: Source, text: Str) {
  for i, problem in source.problems(text) key i {
    <p class="problem"><Icon name={icons.triangle_alert}/>{wording.describe(problem)}</p>
  }
}

pub view Length(source: Source, text: Str) {
  if source.limit is some(limit) {
    <span class="length" class.over={not source.fits(text)}>"{length(text)}/{limit}"</span>
  }
}
