import test_tabs { BrowserTab, css, open_tab }
import ../helpers { choose_from_menu, column, open_backup, open_board, update_source }

with test_tabs

test "a backup rescues work that a full browser couldn't save" {
  full = open_tab("/")
  full.set_storage_full(true)
  full.click("Move heron.thanks in German to Reviewed")
  full.click("Move menu.quit in Ukrainian to Reviewed")
  expect full.has_text(css(".alert"), "couldn't save the board")
  choose_from_menu(full, "Backup")
  full.click("Save a backup")

  other = open_tab("/", browser: "laptop")
  open_backup(other, full.downloads()[0].body)
  expect other.texts(css(".ready")) == ["8 of 13 ready", "6 of 13 ready", "3 of 13 ready"]
}

test "a file that isn't a backup leaves the board alone" {
  tab = open_tab("/")
  open_backup(tab, `{"a": "Hi"}`.bytes)
  expect tab.is_visible("That file isn't a board's backup, or it's damaged.")
  expect column(tab, "German", :seen) == ["menu.start", "menu.quit"]
}

test "a saved board that can't be read is reported, and offered as a file" {
  tab = open_board("damaged")
  expect tab.has_text(css(".alert"), "couldn't be read")
  tab.click("Download the unreadable board")
  expect tab.downloads().map(file => file.text()) == ["damaged"]
}

// Brings in a board both ways that it can arrive: from the browser's storage, and in a backup.
fn open_either_way(board: Str) -> BrowserTab {
  if each(false, true) { return open_board(board) }
  tab = open_tab("/")
  open_backup(tab, "\{\"translation_update_board\":{board}}")
  tab
}

// The page saved this before it checked for stray signs. The string "hi" had been removed.
const old_board = `{"game":"Ferry","languages":[{"code":"fr","name":"French"}],"entries":[`
  + `{"source":{"label":"done","text":"%d%% done","note":""},`
  + `"cards":{"fr":{"stage":"seen","text":"%d% fait"}}},`
  + `{"source":{"label":"quit","text":"Quit","note":""},`
  + `"cards":{"fr":{"stage":"reviewed","text":"Quitter"}}}],`
  + `"shelf":[{"source":{"label":"hi","text":"Hi {name}","note":""},`
  + `"cards":{"fr":{"stage":"reviewed","text":"Salut {name}}"}}}],"version":2,`
  + `"changes":[{"kind":"removed","source":{"label":"hi","text":"Hi {name}","note":""}}],`
  + `"is_sample":false}`

test "an old board or backup opens with its broken codes back in Drafted" {
  set_time_limit(120s)
  tab = open_either_way(old_board)
  expect column(tab, "French", :drafted) == ["done"]
  expect column(tab, "French", :reviewed) == ["quit"]
  expect tab.texts(css(".problem")) == ["Stray % (write %% for a percent sign)"]

  update_source(tab, "done = %d%% done\nquit = Quit\nhi = Hi \{name}")
  tab.reload()
  expect column(tab, "French", :drafted) == ["done", "hi"]
  expect tab.texts(css(".translation")) == ["%d% fait", `Salut {name}}`, "Quitter"]
}

// The page saved this before it knew %g and %zu. The string "left" had been removed.
const board_with_fewer_codes = `{"game":"Ferry","languages":[{"code":"fr","name":"French"}],`
  + `"entries":[{"stet_version":2,"source":{"label":"far","text":"%g m","note":""},`
  + `"cards":{"fr":{"stage":"seen","text":"m"}}},`
  + `{"stet_version":2,"source":{"label":"quit","text":"Quit","note":""},`
  + `"cards":{"fr":{"stage":"reviewed","text":"Quitter"}}}],`
  + `"shelf":[{"stet_version":2,"source":{"label":"left","text":"%zu left","note":""},`
  + `"cards":{"fr":{"stage":"reviewed","text":"restant"}}}],"version":2,`
  + `"changes":[{"kind":"removed","source":{"label":"left","text":"%zu left","note":""}}],`
  + `"is_sample":false}`

test "an old board or backup opens with its dropped codes back in Drafted" {
  set_time_limit(120s)

  // Before the check on stray signs, a string had no version.
  board = board_with_fewer_codes.replace(`"stet_version":2,`, each(`"stet_version":2,`, ""))
  tab = open_either_way(board)
  expect column(tab, "French", :drafted) == ["far"]
  expect column(tab, "French", :reviewed) == ["quit"]
  expect tab.texts(css(".problem")) == ["Missing %g"]

  update_source(tab, "far = %g m\nquit = Quit\nleft = %zu left")
  tab.reload()
  expect column(tab, "French", :drafted) == ["far", "left"]
  expect tab.texts(css(".translation")) == ["m", "restant", "Quitter"]
}

test "whatever keeps a board from being read, its file has just what was saved" {
  set_time_limit(120s)
  saved = each(
    Text(old_board[..old_board.size - 9]),
    board_with_fewer_codes.replace(`"stet_version":2`, `"stet_version":99`),
    board_with_fewer_codes.replace(`"stet_version":2`, `"stet_version":3`),
    "\u{feff} Épuisé \u{1f6a2}\r\n\\n\"\n",
  )
  tab = open_board(saved)

  // A change that can't be saved leaves the old data there, so it's still offered.
  if each(false, true) {
    tab.set_storage_full(true)
    tab.click("Move heron.thanks in German to Reviewed")
  }

  tab.click("Download the unreadable board")
  expect tab.downloads()[0].body == saved.bytes and tab.stored(:unsent, "board") == saved
}
