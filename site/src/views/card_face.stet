// What a card shows on the board.
import ../dialogs
import ../rules/board { CardId, Language }
import ../rules/card { Stage }
import ../rules/entry { Entry }
import ../store
import ./badges { KindBadge, StageIcon }
import ./checks { Length, Problems }
import ./filter
import ./game_text { GameText, OldTranslation, Rewording }
import ./moving

pub view CardFace(entry: Entry, language: Language) {
  live card = entry.card(language.code)
  live old_translation = @card.old_translation(entry.source)
  live id = CardId.of(entry, language)

  <article
    class="string-card"
    class.just-moved={store.last_moved == @id}
    on.click={dialogs.open(:editor(@id))}
  >
    <header>
      // This button is for the keyboard. Its click goes up to the card.
      <button class="label plain" aria-label="Edit {entry.source.label} in {language.name}">
        {entry.source.label}
      </button>
      if filter.news.get(entry.source.label) is some(kind) { <KindBadge kind={kind}/> }
      <Length source={entry.source} text={@card.text}/>
      if @card.stage == :drafted { <MoveButton id={@id} to={:reviewed}/> }
      if @card.stage == :reviewed { <MoveButton id={@id} to={:seen}/> }
    </header>
    <div class="source">
      if @old_translation is some(earlier) {
        <Rewording before={earlier.source} after={entry.source.text}/>
      } else {
        <GameText text={entry.source.text}/>
      }
    </div>
    if @old_translation is some(earlier) {
      <OldTranslation text={earlier.translation}/>
    }
    if @card.stage != :untranslated {
      if not @card.is_outdated(entry.source) {
        <p class="translation"><GameText text={@card.text}/></p>
      }
      <Problems source={entry.source} text={@card.text}/>
    }
  </article>
}

view MoveButton(id: CardId, to: Stage) {
  <button
    class="move plain"
    data-stage={to}
    aria-label="Move {id.label} in {id.language.name} to {to.title}"
    data-tip="Move to {to.title}"
    on.click={
      event.stop_propagation()
      moving.move(id, to)
    }
  >
    <StageIcon stage={to}/>
  </button>
}
