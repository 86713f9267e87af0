// The keyboard's shortcuts.
import widgets/shortcuts { Command }
import ../dialogs
import ../store
import ./frame { Frame }

type Shortcut = search | new_source | undo | redo | help

const commands = [
  Command { id: Shortcut.search, label: "Search the cards", keys: "/" },
  Command { id: Shortcut.new_source, label: "Paste new source", keys: "n" },
  Command { id: Shortcut.undo, label: "Undo", keys: "mod+z" },
  Command { id: Shortcut.redo, label: "Redo", keys: "mod+shift+z" },
  Command { id: Shortcut.help, label: "Show these shortcuts", keys: "?" },
]

var listener = shortcuts.Listener()

pub fn press(key: KeyEvent) {
  shortcut = @listener.press(key, commands) else return
  match shortcut {
    :search => Window.focus("search")
    :new_source => dialogs.open(:new_source(""))
    :undo => store.undo()
    :redo => store.redo()
    :help => dialogs.open(:shortcuts)
  }
}

pub view Help() {
  <Frame title="Shortcuts">
    <shortcuts.Sheet commands={commands}/>
    <p class="muted">
      "To move a card by the keys, press Space on its handle, then an arrow, and then Space again."
    </p>
  </Frame>
}
