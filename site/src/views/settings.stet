// The dialog that names a game and chooses its languages, for this board or a new one.
import widgets/combobox { MultiSelect, Option }
import widgets/dialog
import ../dialogs
import ../languages
import ../rules/board { Board, Language, Setup }
import ../sample/sample
import ../store
import ./frame { Frame }

pub view Settings(is_new: Bool) {
  // This is the board as it was when the dialog opened, whatever another tab has done since.
  var shown = if is_new { Setup {} } else { store.board.setup() }
  var game = @shown.game
  var chosen = @shown.languages
  var search = ""

  fn choose(options: [Option]) {
    picked = options.map(option => languages.named(option.label))
    @chosen = Map.of(picked, language => (language.code, language)).values()
  }

  action apply() {
    skip if running

    if not is_new {
      store.configure(@shown, Setup { game: @game.trim(), languages: @chosen })
      dialogs.close()
    } else if await confirm_replacing() {
      store.replace_board(Board(game: @game.trim(), languages: @chosen))
      dialogs.open(:new_source(""))
    }
  }

  <Frame
    title={if is_new { "New board" } else { "Game and languages" }}
    has_unsaved_work={@game != @shown.game or @chosen != @shown.languages}
  >
    <label>"Game" <input autofocus value={edit @game}/></label>
    <label for="languages">"Languages"</label>
    <MultiSelect
      id="languages"
      placeholder="Type to add one"
      allows_custom={true}
      chosen={@chosen.map(option_for)}
      options={languages.matching(@search).map(option_for)}
      on.search={@search = value}
      on.change={choose(value)}
    />
    <small class="muted">
      "Each gets a lane. If you take one away, its translations are kept for when you add it again."
    </small>
    <div class="frame-buttons">
      <button class="primary" disabled={@game.is_blank()} on.click={apply()}>
        if is_new { "Create the board" } else { "Save" }
      </button>
    </div>
  </Frame>
}

fn option_for(language: Language) -> Option {
  Option { value: language.code, label: language.name }
}

// There's no need to ask about a sample that nobody has touched.
pub fn confirm_replacing() -> Bool {
  if store.board == sample.sample_board() { return true }
  await dialog.confirm(
    "Replace the board for {store.board.game}?",
    detail: "This browser keeps one board. Save a backup first if you'll want this one again.",
    accept: "Replace",
    is_destructive: true,
  )
}
