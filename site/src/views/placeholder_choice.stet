// The dialog in which a game says what its placeholders look like.
import ../dialogs
import ../languages
import ../rules/board { Board, Language }
import ../rules/effects { codes_taken_away, count_affected, count_sent_back }
import ../rules/styles { Choice, Edits, Style }
import ../store
import ./frame { Frame }

pub view PlaceholderChoice() {
  var edits = Edits {}

  // What hasn't been edited follows the board, even if another tab changes it.
  live choice = store.choice.edited(@edits)
  live setbacks = setbacks_of(store.board, @choice)
  live total = @setbacks.sum(setback => setback.cards)

  fn save() {
    store.choose(@edits) catch _ { return }
    dialogs.close()
  }

  <Frame title="Placeholders" has_unsaved_work={@choice != store.choice}>
    <p class="muted">
      "A translation has to keep every placeholder that's in its source. Switch on the styles that your game uses."
    </p>
    <div class="styles">
      for style in Style.all {
        <Switch
          style={style}
          choice={@choice}
          on.change={@edits.switch(store.choice, style, value)}
        />
      }
    </div>
    <h3>"Cards that would go back to Drafted"</h3>
    <dl class="workloads setbacks">
      for setback in @setbacks key setback.language.code {
        <div>
          <dt>
            {setback.language.name} if setback.is_taken_away { " (lane taken away)" }
          </dt>
          <dd>
            {setback.cards.with_noun("card", "cards")}
            if setback.kept > 0 { " ({setback.kept} kept for removed strings)" }
          </dd>
        </div>
      }
    </dl>
    <div class="frame-buttons">
      <p class={if @total > 0 { "warning" } else { "muted" }} role="status">
        "{@total.with_noun("card", "cards")} would go back."
      </p>
      <button class="primary" on.click={save()}>"Save"</button>
    </div>
  </Frame>
}

view Switch(style: Style, choice: Choice, on.change: Bool) {
  live affected = count_affected(store.board.entries, choice, style)

  <label class="style">
    <input
      type="checkbox"
      role="switch"
      aria-label={style.title}
      aria-describedby="example-{style.name} affected-{style.name}"
      checked={choice.has(style)}
      on.change={on.change(checked)}
    />
    <span>{style.title}</span>
    <code id="example-{style.name}" class="placeholder">{style.example}</code>
    <span id="affected-{style.name}" class="affected" class.muted={@affected == 0}>
      "Changes {@affected.with_noun("string", "strings")}"
    </span>
  </label>
}

// `cards` includes those that are `kept` for removed strings.
data Setback { language: Language, is_taken_away: Bool, cards: Int, kept: Int }

// Every lane is listed, and so is one that was taken away if any of its cards would go back.
fn setbacks_of(board: Board, choice: Choice) -> List<Setback> {
  (board.languages + codes_taken_away(board).map(code => languages.named(code)))
    .map(language => {
      kept = count_sent_back(board.shelf, language.code, choice)
      cards = count_sent_back(board.entries, language.code, choice) + kept
      Setback { language, is_taken_away: not board.languages.has(language), cards, kept }
    })
    .filter(setback => setback.cards > 0 or not setback.is_taken_away)
}
