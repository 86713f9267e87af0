// A board of a game's strings for its translators, which keeps their work through each update.
import icons { Icon }
import ./store
import ./views/lanes { Lanes }

view Page() {
  <div class="app">
    <header class="top">
      <span class="logo"><Icon name={icons.languages}/></span>
      <hgroup>
        <p>"Translation Update Board"</p>
        <h1>{store.board.game}</h1>
      </hgroup>
    </header>
    <main>
      <Lanes/>
    </main>
  </div>
}
