// The dialog that saves the whole board as a file, and opens one.
import icons { Icon }
import uploads
import ../dialogs
import ../formats/backup
import ../store
import ./frame { Frame }
import ./leaving { AskBeforeLeaving }
import ./settings { confirm_replacing }

pub view Backups() {
  var is_refused = false

  fn download() {
    name = "{store.board.game} board.json"
    Files.download(Files.from_bytes(name, "application/json", backup.write(store.board)))
  }

  action open(files: List<File>) {
    skip if running

    file = files.first() else return
    found = backup.read((await Files.read_text(file)) else "")
    @is_refused = found is none
    if found is some(board) and await confirm_replacing() {
      store.replace_board(board)
      dialogs.close()
    }
  }

  <Frame title="Backup">
    <p>
      "The board is kept only in this browser. A backup has all of it, so you can move it to another computer or pass it on."
    </p>
    <uploads.DropZone class="row" on.files={open(value)}>
      <button class="primary" autofocus on.click={download()}>
        <Icon name={icons.download}/>"Save a backup"
      </button>
      <uploads.FileButton accept=".json" multiple={false} on.files={open(value)}>
        <Icon name={icons.folder_open}/>"Open a backup"
      </uploads.FileButton>
    </uploads.DropZone>
    if @is_refused {
      <p class="alert danger" role="alert">"That file isn't a board's backup, or it's damaged."</p>
    }
  </Frame>
}

pub view SavingTrouble() {
  fn download_unreadable() {
    saved = store.saved_text() else return
    Files.download(Files.from_bytes("unreadable board.txt", "text/plain", saved))
  }

  if store.has_save_failed {
    <p class="alert danger" role="alert">
      "This browser couldn't save the board. Save a backup from the Board menu before you leave."
    </p>
    <AskBeforeLeaving/>
  }
  if store.is_unreadable {
    <div class="alert danger unreadable" role="alert">
      <p>
        "The saved board couldn't be read, so this is the sample. Download the saved one before you change anything. You can open a backup from the Board menu."
      </p>
      <button class="small" on.click={download_unreadable()}>
        <Icon name={icons.download}/>"Download the unreadable board"
      </button>
    </div>
  }
}
