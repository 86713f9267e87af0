// A board of a game's strings for its translators, which keeps their work through each update.
import widgets/dialog
import widgets/toasts
import widgets/tooltips
import ./dialogs
import ./store
import ./views/backups { Backups, SavingTrouble }
import ./views/editor { Editor }
import ./views/export { Export }
import ./views/handoff { Handoff }
import ./views/keys
import ./views/new_source { NewSource }
import ./views/placeholder_choice { PlaceholderChoice }
import ./views/replacing { Replacing }
import ./views/settings { Settings }
import ./views/top_bar { TopBar }
import ./views/welcome { NothingYet, Welcome }
import ./views/workspace { Workspace }

view Page() {
  <div class="app" on.keydown={keys.press(event)}>
    <TopBar/>
    if store.board.is_sample { <Welcome/> }
    <main>
      <SavingTrouble/>
      if store.board.entries.is_empty() or store.board.languages.is_empty() {
        <NothingYet/>
      } else {
        <Workspace/>
      }
    </main>
    <OpenDialog/>
    <dialog.ConfirmDialog/>
    <toasts.ToastList/>
    <tooltips.Tooltips/>
  </div>
}

view OpenDialog() {
  current = dialogs.current else return

  match current {
    :editor(id) => <Editor key={id} id={id}/>
    :handoff(language) => <Handoff language={language}/>
    :export(language) => <Export language={language}/>
    :replace(language) => <Replacing language={language}/>
    :new_source(first_text) => <NewSource first_text={first_text}/>
    :settings => <Settings is_new={false}/>
    :placeholders => <PlaceholderChoice/>
    :new_board => <Settings is_new={true}/>
    :backup => <Backups/>
    :shortcuts => <keys.Help/>
  }
}
