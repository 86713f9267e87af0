// The board itself, which has a lane for each language and a column for each stage.
import icons { Icon }
import extra/sortable
import ../dialogs
import ../rules/board { CardId, Language, at_stage }
import ../rules/card { Stage }
import ../rules/entry { Entry }
import ../store
import ./badges { StageIcon }
import ./card_face { CardFace }
import ./filter
import ./moving

// A game can have thousands of strings, so a column draws its cards this many at a time.
const batch_size = 20

pub view Lanes() {
  live entries = store.board.translatable()

  for language in filter.languages {
    <Lane
      language={language}
      entries={@entries.filter(entry => filter.shows(entry, language.code))}
    />
  }
}

view Lane(language: Language, entries: List<Entry>) {
  var most_drawn = batch_size

  live is_filtered_out = entries.is_empty() and filter.is_narrowed
  live columns =
    Stage.all.map(stage => moved_first(at_stage(entries, language.code, stage), language))
  live drawn: List<List<Entry>> = @columns.map(column => column[..min(column.size, @most_drawn)])

  // Each lane is a board of its own, so a card can't be dropped in another language.
  live dragging = sortable.board(
    @drawn,
    entry => entry.source.label,
    entry => "{entry.source.label} in {language.name}",
    on.move: drop(value),
  )

  fn drop(move: sortable.Move<Text>) {
    if move.from.list == move.to.list { return }
    entry = entries.first_where(it => it.source.label == move.id) else return
    id = CardId.of(entry, language)
    if entry.card(language.code).stage == :untranslated {
      dialogs.open(:editor(id))
    } else {
      moving.move(id, Stage.all[move.to.list])
    }
  }

  <section class="lane" aria-label={language.name}>
    <header>
      <h2>{language.name}</h2>
      <Progress language={language}/>
      <div class="row end">
        <button
          class="ghost small"
          aria-label="Replace in {language.name}"
          on.click={dialogs.open(:replace(language))}
        >
          <Icon name={icons.replace}/>"Replace"
        </button>
        <button
          class="ghost small"
          aria-label="{language.name} worksheet"
          on.click={dialogs.open(:handoff(language))}
        >
          <Icon name={icons.file_spreadsheet}/>"Worksheet"
        </button>
        <button
          class="ghost small"
          aria-label="Export {language.name}"
          on.click={dialogs.open(:export(language))}
        >
          <Icon name={icons.download}/>"Export"
        </button>
      </div>
    </header>
    if @is_filtered_out { <p class="muted">"No {language.name} cards match."</p> }
    <div class="stages" hidden={@is_filtered_out}>
      for at, stage in Stage.all key stage {
        size = @columns[at].size
        <div class="stage" data-stage={stage}>
          <h3><StageIcon stage={stage}/>{stage.title}<span class="count">"{size}"</span></h3>
          if stage == :drafted and size > 1 {
            <button
              class="review-all link"
              aria-label="Review all in {language.name}"
              on.click={moving.review_all(language, @columns[at])}
            >
              "Review all"
            </button>
          }
          <sortable.Column
            class="cards"
            board={@dragging}
            index={at}
            label="{language.name}, {stage.title}"
          >
            view row(entry) { <CardFace entry={entry} language={language}/> }
          </sortable.Column>
          if size > @most_drawn {
            <button class="ghost small" on.click={@most_drawn += batch_size}>
              "Show more ({size - @most_drawn} hidden)"
            </button>
          }
        </div>
      }
    </div>
  </section>
}

// Cards are in the source's order, but one that has just moved mustn't be lost down a long column.
fn moved_first(take column: List<Entry>, language: Language) -> List<Entry> {
  if store.last_moved is some(id) and id.language == language {
    column.sort_by(entry => not id.is_for(entry))
  }

  column
}

view Progress(language: Language) {
  live tally = store.board.tally(language.code)

  <div class="progress" aria-hidden="true">
    for stage in Stage.all.reversed() {
      <span data-stage={stage} style.flex-grow={@tally.at(stage)}></span>
    }
  </div>
  <p class="ready muted">"{@tally.ready()} of {@tally.total()} ready"</p>
}
