// The game's name, and the buttons that act on the whole board.
import icons { Icon }
import widgets/menus { Menu, MenuItem }
import ../dialogs
import ../store

pub view TopBar() {
  <header class="top dark">
    <span class="logo"><Icon name={icons.languages}/></span>
    <hgroup>
      <p>"Translation Update Board"</p>
      <h1>{store.board.game}</h1>
    </hgroup>
    <button
      class="ghost icon"
      aria-label="Undo"
      data-tip="Undo"
      disabled={not store.can_undo}
      on.click={store.undo()}
    >
      <Icon name={icons.undo_2}/>
    </button>
    <button
      class="ghost icon"
      aria-label="Redo"
      data-tip="Redo"
      disabled={not store.can_redo}
      on.click={store.redo()}
    >
      <Icon name={icons.redo_2}/>
    </button>
    <BoardMenu/>
    <button class="primary" on.click={dialogs.open(:new_source(""))}>
      <Icon name={icons.clipboard_paste}/>"Paste new source"
    </button>
  </header>
}

view BoardMenu() {
  <Menu class="ghost" aria-label="Board menu">
    view label() { "Board" <Icon name={icons.chevron_down}/> }
    <MenuItem on.click={dialogs.open(:settings)}>
      <Icon name={icons.languages}/>"Game and languages"
    </MenuItem>
    <MenuItem on.click={dialogs.open(:placeholders)}>
      <Icon name={icons.braces}/>"Placeholders"
    </MenuItem>
    <MenuItem on.click={dialogs.open(:backup)}><Icon name={icons.archive}/>"Backup"</MenuItem>
    <MenuItem on.click={dialogs.open(:new_board)}><Icon name={icons.plus}/>"New board"</MenuItem>
    <MenuItem on.click={dialogs.open(:shortcuts)}>
      <Icon name={icons.keyboard}/>"Shortcuts"
    </MenuItem>
  </Menu>
}
