// What a first visit says above the sample, and what a board says while it has nothing to show.
import ../dialogs
import ../sample/sample
import ../store

pub view Welcome() {
  <aside class="welcome">
    <p>
      <strong>"Update your game, and keep its translations. "</strong>
      "Paste the new strings, and only the changed lines go back. This board is a sample."
    </p>
    <button class="small" on.click={dialogs.open(:new_source(sample.version_3))}>
      "Try an update"
    </button>
    <button class="small" on.click={dialogs.open(:new_board)}>"Start your own"</button>
  </aside>
}

pub view NothingYet() {
  <div class="empty">
    if store.board.entries.is_empty() {
      <p>"This board has no strings yet."</p>
      <button on.click={dialogs.open(:new_source(""))}>"Paste the game's strings"</button>
    } else {
      <p>"The strings are in. Each language that you add gets a lane."</p>
      <button on.click={dialogs.open(:settings)}>"Add a language"</button>
    }
  </div>
}
