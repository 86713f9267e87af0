// The dialog that takes a new source file, and shows what it would change before it's applied.
import ../dialogs
import ../formats/formats { StringFile }
import ../formats/incoming { Incoming }
import ../formats/lines
import ../formats/mistake { Mistake }
import ../rules/changes
import ../rules/effects { Hint, hints }
import ../store
import ./change_table { ChangeCounts, ChangeTable }
import ./frame { Frame }
import ./paste_field { PasteField }

type Reading = nothing | refused(Mistake) | strings(StringFile)

fn reading_of(text: Str) -> Reading {
  if text.is_blank() { return :nothing }
  :strings(formats.read(text) catch mistake { return :refused(mistake) })
}

pub view NewSource(first_text: Str) {
  var text: Text = first_text
  var began_with_list = false

  live reading = reading_of(@text)
  live mistake: Mistake? = if @reading is :refused(found) { found } else { none }

  fn start_from_list() {
    @text = lines.write_current_list(store.board.sources(), store.spelling.backslashes)
    @began_with_list = true
  }

  fn apply() {
    :strings(file) = @reading else return
    store.take_source(Incoming { file, began_with_list: @began_with_list })
    dialogs.close()
  }

  <Frame title="New source file" has_unsaved_work={@text != first_text} is_wide={true}>
    <div class="halves">
      <PasteField
        label="Source strings"
        text={edit @text}
        mistake={@mistake}
        on.open={@began_with_list = false}
      >
        if @text.is_blank() and not store.board.entries.is_empty() {
          <button class="small" on.click={start_from_list()}>"Start from the current list"</button>
        }
      </PasteField>
      <div class="stack">
        match @reading {
          :nothing => <FormatHelp/>
          :refused(found) => <p class="alert danger" role="alert">{found.sentence()}</p>
          :strings(file) => <Preview source={Incoming { file, began_with_list: @began_with_list }}/>
        }
      </div>
    </div>
    <div class="frame-buttons">
      if @reading is :strings(file) {
        <p class="muted">
          "{file.spelling.format.title}, {file.sources.size.with_noun("string", "strings")}"
        </p>
      }
      <button class="primary" disabled={@reading is not :strings(_)} on.click={apply()}>
        "Update the board"
      </button>
    </div>
  </Frame>
}

view Preview(source: Incoming) {
  live next = source.applied_to(store.board)
  live guesses = changes.guesses(@next.changes, store.board.sources())

  if @next.version == store.board.version {
    <p class="empty">"No label, text or limit has changed."</p>
  } else {
    <ChangeCounts changes={@next.changes}/>
    <dl class="workloads">
      for language in @next.languages {
        <div>
          <dt>{language.name}</dt>
          <dd>
            "{store.board.tally(language.code).to_do()} → {@next.tally(language.code).to_do()} to do"
          </dd>
        </div>
      }
    </dl>
    if not @guesses.is_empty() {
      <p class="alert warning" role="alert">
        "{@guesses.size.with_noun("rename is a guess", "renames are guesses")}. Check that the translations go to the right label."
      </p>
    }
    <StyleHints found={hints(@next.changes, store.choice)}/>
    <ChangeTable changes={@next.changes} guesses={@guesses}/>
  }
}

view StyleHints(found: List<Hint>) {
  if found.is_empty() { return }

  <div class="alert warning style-hints" role="alert">
    <p>
      "These may be placeholders, but their style is off. If your game uses it, switch it on in Board › Placeholders."
    </p>
    <ul>
      for hint in found {
        <li>
          "{hint.style.title}: "
          <code class="placeholder" dir="ltr">{hint.example}</code>
          " in {hint.label}"
        </li>
      }
    </ul>
  </div>
}

const example = """
  # A note for the translators.
  menu.start [16] = Set sail
  greeting = Hello, \{player}!
  """

view FormatHelp() {
  <h3>"Paste the game's whole list of strings"</h3>
  <p>"You'll see what was added, reworded, renamed and removed before anything changes."</p>
  <pre>{example}</pre>
  <p class="muted">
    "The number in brackets is a limit on the translation's length. A string that has no limit or note here keeps the one it has on the board."
  </p>
  <p class="muted">
    "JSON works too, flat or nested. So does CSV, or cells from a spreadsheet, with the columns label, text, limit and note."
  </p>
}
