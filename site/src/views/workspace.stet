// The three ways to look at a board.
import widgets/tabs
import ../store
import ./change_table { ChangeCounts, ChangeTable }
import ./filter
import ./lanes { Lanes }
import ./string_table { StringTable }

table Section | title: Str {
  lanes       | "Cards"
  strings     | "All strings"
  changes     | "What changed"
}

pub view Workspace() {
  var section = Section.lanes

  <div class="toolbar">
    <tabs.Tabs
      id="sections"
      aria-label="Views"
      items={Section.all}
      selected={@section}
      on.select={@section = value}
    >
      view label(choice) { {choice.title} }
    </tabs.Tabs>
    if @section == :lanes { <filter.Controls/> }
  </div>
  <tabs.Panel id="sections" class="section">
    match @section {
      :lanes => <Lanes/>
      :strings => <StringTable/>
      :changes => <LatestChanges/>
    }
  </tabs.Panel>
}

view LatestChanges() {
  live kept = store.board.shelf.count(entry => entry.has_translations())

  <div class="row">
    <h2>"Source version {store.board.version}"</h2>
    <ChangeCounts changes={store.board.changes}/>
  </div>
  <ChangeTable changes={store.board.changes}/>
  if @kept > 0 {
    <p class="shelf muted">
      "Translations are being kept for {@kept.with_noun("removed string", "removed strings")}. A string that returns with the same label and text gets its own back."
    </p>
  }
}
