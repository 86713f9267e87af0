// The dialog in which a game says what its placeholders look like.
import icons { Icon }
import widgets/toasts
import ../dialogs
import ../languages
import ../rules/board { Board, Language }
import ../rules/effects { codes_taken_away, count_affected, count_sent_back }
import ../rules/styles { Choice, Code, CodeRefusal, Edits, Style, most_code_characters, most_codes }
import ../store
import ./frame { Frame }

pub view PlaceholderChoice() {
  var edits = Edits {}
  var typed = ""

  // What hasn't been edited follows the board, even if another tab changes it.
  live choice = store.choice.edited(@edits)
  live affected = count_affected(store.board.entries, @choice)
  live setbacks = setbacks_of(store.board, @choice)
  live total = @setbacks.sum(setback => setback.cards)

  fn save() {
    store.choose(@edits) catch refusal {
      toasts.show(explain(refusal), kind: :warning)
      return
    }

    dialogs.close()
  }

  <Frame title="Placeholders" has_unsaved_work={@choice != store.choice or not @typed.is_empty()}>
    <p class="muted">
      "A translation has to keep every placeholder that's in its source. Switch on the styles that your game uses. Beside each is how many strings would have other placeholders if you flipped it."
    </p>
    <div class="styles">
      for style, strings in @affected {
        <Switch
          style={style}
          is_on={@choice.has(style)}
          affected={strings}
          on.change={@edits.switch(store.choice, style, value)}
        />
      }
    </div>
    <OwnCodes codes={@choice.codes} edits={edit @edits} typed={edit @typed}/>
    <h3>"Cards that would go back to Drafted"</h3>
    <dl class="workloads setbacks">
      for setback in @setbacks key setback.language.code {
        <div>
          <dt>
            {setback.language.name} if setback.is_taken_away { " (lane taken away)" }
          </dt>
          <dd>
            {setback.cards.with_noun("card", "cards")}
            if setback.kept > 0 { " ({setback.kept} kept for removed strings)" }
          </dd>
        </div>
      }
    </dl>
    <div class="frame-buttons">
      // The counts leave out a code that's only typed, so it can't be saved yet.
      <p class={if @total > 0 { "warning" } else { "muted" }} role="status">
        if @typed.is_empty() {
          "{@total.with_noun("card", "cards")} would go back."
        } else {
          "Add your code, or clear it."
        }
      </p>
      <button class="primary" disabled={not @typed.is_empty()} on.click={save()}>"Save"</button>
    </div>
  </Frame>
}

view Switch(style: Style, is_on: Bool, affected: Int, on.change: Bool) {
  <label>
    <input
      type="checkbox"
      role="switch"
      aria-describedby="example-{style.name} affected-{style.name}"
      checked={is_on}
      on.change={on.change(checked)}
    />
    {style.title}
  </label>
  <code id="example-{style.name}" class="placeholder">{style.example}</code>
  <span id="affected-{style.name}" class="affected" class.muted={affected == 0}>
    "Affects {affected.with_noun("string", "strings")}"
  </span>
}

view OwnCodes(codes: List<Code>, edit edits: Edits, edit typed: Text) {
  var refusal: CodeRefusal? = none

  fn add() {
    @edits.add_code(store.choice, @typed) catch why {
      @refusal = why
      return
    }

    (@typed, @refusal) = ("", none)
  }

  fn remove(code: Code) {
    @edits.remove_code(store.choice, code)
    @refusal = none
    Window.focus("own-code")
  }

  <label for="own-code">"Your own codes"</label>
  <form class="own-code" on.submit={add()}>
    <input
      id="own-code"
      placeholder="Such as @hero"
      autocomplete="off"
      autocapitalize="off"
      spellcheck={false}
      value={edit @typed}
      on.input={@refusal = none}
    />
    <button>"Add code"</button>
  </form>
  if @refusal is some(why) { <p class="alert danger" role="alert">{explain(why)}</p> }
  if not codes.is_empty() {
    <div class="row own-codes">
      for i, code in codes key (i, code) {
        <button class="small" aria-label="Remove {code}" on.click={remove(code)}>
          <code class="placeholder" dir="ltr">{code}</code><Icon name={icons.x}/>
        </button>
      }
    </div>
  }
}

fn explain(refusal: CodeRefusal) -> Text {
  match refusal {
    :empty => "Type a code to add."
    :has_white_space => "A code can't have white space in it."
    :too_long => "A code can't have more than {most_code_characters} characters."
    :too_many => "A game can't have more than {most_codes} codes of its own. Remove one first."
  }
}

// `cards` includes those that are `kept` for removed strings.
data Setback { language: Language, is_taken_away: Bool, cards: Int, kept: Int }

// Every lane is listed, and so is one that was taken away if any of its cards would go back.
fn setbacks_of(board: Board, choice: Choice) -> List<Setback> {
  (board.languages + codes_taken_away(board).map(code => languages.named(code)))
    .map(language => {
      kept = count_sent_back(board.shelf, language.code, choice)
      cards = count_sent_back(board.entries, language.code, choice) + kept
      Setback { language, is_taken_away: not board.languages.has(language), cards, kept }
    })
    .filter(setback => setback.cards > 0 or not setback.is_taken_away)
}
