// The dialog in which work goes out to a volunteer as a file, and comes back as one.
import icons { Icon }
import widgets/toasts
import ../dialogs
import ../formats/mistake { Mistake }
import ../formats/returned
import ../formats/worksheet
import ../rules/board { Board, Language }
import ../rules/offers { Offer, Outcome, preview }
import ../store
import ./frame { Frame }
import ./paste_field { PasteField }
import ./overwritten_drafts { OverwrittenDrafts }

pub view Handoff(language: Language) {
  var text = ""

  live to_do = store.board.tally(language.code).to_do()
  live reading = reading_of(@text, store.board, language)
  live report = preview(store.board.entries, language.code, @reading.offers, store.choice)
  live taken = @report.outcomes.count(outcome => outcome.is_taken)

  fn download() {
    sheet = worksheet.write(store.board, language.code)
    Files.download(Files.from_bytes("{language.code}-worksheet.csv", "text/csv", sheet))
  }

  fn apply() {
    store.take_translations(language.code, @reading.offers, @report.overwritten) catch _ {
      toasts.show("Another tab has just changed a draft. Check the preview again.", kind: :warning)
      return
    }

    dialogs.close()
  }

  <Frame title="{language.name} worksheet" has_unsaved_work={not @text.is_blank()}>
    <h3>"Send out what's left"</h3>
    <p class="muted">
      "It's a spreadsheet of just the lines that aren't ready, with a blank column to fill in."
    </p>
    <div>
      <button disabled={@to_do == 0} on.click={download()}>
        <Icon name={icons.download}/>"Download {@to_do.with_noun("line", "lines")}"
      </button>
    </div>
    <h3>"Bring translations back"</h3>
    <p class="muted">
      "Paste the filled-in worksheet, or a translated file that you already have. Each line comes in as a draft."
    </p>
    <PasteField label="Returned translations" text={edit @text} mistake={@reading.mistake}/>
    if @reading.mistake is some(mistake) {
      <p class="alert danger" role="alert">{mistake.sentence()}</p>
    }
    <Outcomes offers={@reading.offers} outcomes={@report.outcomes}/>
    if not @report.overwritten.is_empty() { <OverwrittenDrafts overwritten={@report.overwritten}/> }
    <div class="frame-buttons">
      <button class="primary" disabled={@taken == 0} on.click={apply()}>
        "Add {@taken.with_noun("draft", "drafts")}"
      </button>
    </div>
  </Frame>
}

data Reading { offers: List<Offer> = [], mistake: Mistake? = none }

fn reading_of(text: Str, board: Board, language: Language) -> Reading {
  if text.is_blank() { return Reading {} }
  offers = returned.read(text, language, board) catch mistake { return Reading { mistake } }
  Reading { offers }
}

const most_named = 6

view Outcomes(offers: List<Offer>, outcomes: List<Outcome>) {
  for outcome in Outcome.all {
    labels = List
      .filled_by(offers.size, i => i)
      .filter(i => outcomes.get(i) == outcome)
      .map(i => offers[i].label)
    if labels.is_empty() { continue }
    <p class="outcome">
      <strong>"{labels.size} {outcome.explanation}: "</strong>
      <span class="label">
        {labels[..min(labels.size, most_named)].join(", ")}
        if labels.size > most_named { ", …" }
      </span>
    </p>
  }
}
