// The board itself, which has a lane for each language and a column for each stage.
import icons { Icon }
import ../rules/board { Language, at_stage }
import ../rules/card { Stage }
import ../rules/entry { Entry }
import ../store
import ./card_face { CardFace }

pub view Lanes() {
  live entries = store.board.translatable()

  for language in store.board.languages { <Lane language={language} entries={@entries}/> }
}

view Lane(language: Language, entries: List<Entry>) {
  live columns = Stage.all.map(stage => at_stage(entries, language.code, stage))

  <section class="lane" aria-label={language.name}>
    <header>
      <h2>{language.name}</h2>
      <Progress language={language}/>
    </header>
    <div class="stages">
      for at, stage in Stage.all key stage {
        <div class="stage" data-stage={stage}>
          <h3>
            <StageIcon stage={stage}/>{stage.title}<span class="count">"{@columns[at].size}"</span>
          </h3>
          <ul class="cards">
            for entry in @columns[at] key entry.source.label {
              <li><CardFace entry={entry} language={language}/></li>
            }
          </ul>
        </div>
      }
    </div>
  </section>
}

pub view StageIcon(stage: Stage) {
  match stage {
    :untranslated => <Icon name={icons.circle_dashed}/>
    :drafted => <Icon name={icons.pencil_line}/>
    :reviewed => <Icon name={icons.circle_check}/>
    :seen => <Icon name={icons.gamepad_2}/>
  }
}

view Progress(language: Language) {
  live tally = store.board.tally(language.code)

  <div class="progress" aria-hidden="true">
    for stage in Stage.all.reversed() {
      <span data-stage={stage} style.flex-grow={@tally.at(stage)}></span>
    }
  </div>
  <p class="ready muted">"{@tally.ready()} of {@tally.total()} ready"</p>
}
