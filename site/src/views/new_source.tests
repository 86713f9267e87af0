import test_tabs { css, open_tab, role }
import ../helpers {
  column, empty_board, french_export, in_lane, open_board, open_own_board, translate, update_source,
}
import ../sample/sample { version_3 }

with test_tabs

test "the preview has just the changed lines, and the work that they make" {
  tab = open_tab("/")
  tab.click("Paste new source")
  tab.paste("Source strings", version_3)
  expect tab.texts(css("dialog .change-counts .kind"))
    == ["1 added", "2 reworded", "1 renamed", "1 removed"]
  expect tab.texts(css("td .label"))
    == ["menu.start → menu.new_game", "menu.quit", "heron.hello", "moth.hello", "heron.thanks"]
  expect tab.texts(css("td .kind")) == ["Renamed", "Reworded", "Reworded", "Added", "Removed"]
  expect tab.is_visible("Its limit is now 24.") and tab.is_visible("Lines, 13 strings")
  expect tab.texts(css(".workloads dd")) == ["5 → 7 to do", "8 → 9 to do", "11 → 11 to do"]
  expect tab.texts(in_lane("French", ".ready")) == ["8 of 13 ready"]
}

test "a renamed card stays put, and a reworded one goes back with its old translation" {
  tab = open_tab("/")
  update_source(tab, version_3)
  expect column(tab, "French", :seen) == ["menu.new_game", "menu.settings", "shop.sold"]
  expect column(tab, "French", :drafted) == ["menu.quit", "heron.hello", "tip.lantern"]
  expect tab.texts(in_lane("French", ".old .game-text"))[0] == "Quitter"
  tab.click("Undo")
  expect column(tab, "French", :seen) == ["menu.start", "menu.settings", "menu.quit", "shop.sold"]
}

test "a file with a mistake can't be applied" {
  tab = open_tab("/")
  tab.click("Paste new source")
  expect tab.is_disabled("Update the board")
  tab.paste("Source strings", "a = Fine\nOops")
  expect tab.is_visible("Line 2: Put “=” between the label and its text.")
  expect tab.is_disabled("Update the board")
}

test "a sheet whose text could be in either of two columns can't be applied" {
  tab = open_tab("/")
  tab.click("Paste new source")
  tab.paste("Source strings", "keys,de,es\ngreet,Hallo,Hola")
  expect tab.is_disabled("Update the board")
  expect tab.has_text(css("dialog .alert"), "Head the right one “text”.")
}

test "the current list changes nothing" {
  tab = open_tab("/")
  tab.click("Paste new source")
  tab.click("Start from the current list")
  expect tab.is_visible("No label, text or limit has changed.")
  tab.click("Update the board")
  expect tab.is_disabled("Undo")
}

test "a file can be dropped, if it's text" {
  tab = open_tab("/")
  tab.add_file("old.txt", "text/plain", [0xff, 0xfe, 0xe9])
  tab.add_file("en.json", "application/json", `{"menu": {"quit": "Quit"}}`.bytes)
  tab.click("Paste new source")
  tab.drop_files(css(".paste"), ["old.txt"])
  expect tab.has_text(css(".toast"), "isn't UTF-8")
  tab.drop_files(css(".paste"), ["en.json"])
  expect tab.texts(css("dialog .change-counts .kind")) == ["12 removed"]
}

test "a translation can't be saved onto a string that another tab has reworded" {
  (translator, developer) = (open_tab("/"), open_tab("/"))
  translator.click("Edit menu.quit in French")
  translator.type("Translation", "Sortir")
  update_source(developer, version_3)
  expect translator.has_text(css("dialog .alert"), "changed or removed in another tab")
  translator.click("Mark reviewed")
  expect translator.value("Translation") == "Sortir"
  expect column(developer, "French", :drafted).has("menu.quit")
}

test "a rename is marked as a guess if another string had its text, and keeps its reviews" {
  set_time_limit(120s)
  tab = open_tab("/")
  update_source(tab, "l1 = Ready\nl2 = Ready\nquit = Quit")
  translate(tab, "l1", "Prête", :reviewed)

  tab.click("Paste new source")
  tab.type("Source strings", "l1 = Ready\nl2 = Ready\nexit = Quit")
  expect tab.texts(css("td .label")) == ["quit → exit"]
  expect not tab.has_text(css("dialog"), "guess")

  tab.type("Source strings", "l1 = Hi\nl2 = Ready\nl3 = Ready\nexit = Quit")
  expect tab.texts(css("tr:has(.guess) .label")) == ["l1 → l3"]
  expect tab.texts(css("dialog .alert"))
    == ["1 rename is a guess. Check that the translations go to the right label."]
  tab.click("Update the board")
  expect column(tab, "French", :reviewed) == ["l3"]
  expect tab.texts(in_lane("French", ".translation")) == ["Prête", "Quitter"]
}

test "a removed string with no translations returns with its limit and note" {
  set_time_limit(120s)
  tab = open_tab("/")
  update_source(tab, "a = Leave\nb = Go")
  tab.click("Edit a in French")
  tab.click("Limit and note, for every language")
  tab.type("Limit", "4")
  tab.type("Note", "Tiny button")
  tab.click("Close")
  update_source(tab, "b = Go")

  // These are the sample's strings. No translation is being kept for "a".
  tab.click("What changed")
  expect tab.has_text(css(".shelf"), "kept for 12 removed strings.")
  tab.click("Cards")

  update_source(tab, `{"a": "Leave", "b": "Go"}`)
  tab.click("Edit a in French")
  tab.type("Translation", "Quitter")
  expect tab.texts(css(".note")) == ["Tiny button"] and tab.texts(css("dialog .length")) == ["7/4"]
  expect tab.is_disabled("Mark reviewed")
}

test "a note keeps its two lines through the current list, and through the editor" {
  set_time_limit(120s)
  tab = open_tab("/")
  update_source(tab, "label,text,note\nb,Go,\"One\nTwo\"")
  tab.click("Paste new source")
  tab.click("Start from the current list")
  tab.click("Update the board")
  tab.click("French worksheet")
  tab.click("Download 1 line")
  tab.click("Close")
  expect tab.downloads()[0].text().contains("\"One\nTwo\"")

  tab.click("Edit b in French")
  tab.click("Limit and note, for every language")
  tab.type("Note", tab.value("Note") + "!")
  tab.press("escape")
  tab.click("French worksheet")
  tab.click("Download 1 line")
  expect tab.downloads()[1].text().contains("\"One\nTwo!\"")
}

const windows_file = "label,text\r\nsign,\"Keep\r\nout\"\r\ngo,Go\r\n"

// The page saved this after it had opened that file, before it looked past line ends.
const windows_board = `{"game":"Ferry","languages":[{"code":"fr","name":"French"}],"entries":[`
  + `{"stet_version":3,"source":{"label":"sign","text":"Keep\r\nout","note":""},`
  + `"cards":{"fr":{"stage":"reviewed","text":"Interdit"}}},`
  + `{"stet_version":3,"source":{"label":"go","text":"Go","note":""},"cards":{}}],"version":1}`

test "a file that was opened is the same file when it's pasted" {
  set_time_limit(120s)
  is_saved = each(false, true)
  tab = open_board(if is_saved { windows_board } else { empty_board })
  tab.add_file("en.csv", "text/csv", windows_file.bytes)
  if not is_saved {
    tab.click("Paste new source")
    tab.drop_files(css(".paste"), ["en.csv"])
    tab.click("Update the board")
    translate(tab, "sign", "Interdit", :reviewed)
  }

  for is_pasted in [true, false] {
    tab.click("Paste new source")
    if is_pasted {
      tab.paste("Source strings", windows_file)
    } else {
      tab.drop_files(css(".paste"), ["en.csv"])
    }

    expect tab.is_visible("No label, text or limit has changed.")
    tab.click("Update the board")
  }

  tab.click("Paste new source")
  tab.paste("Source strings", windows_file.replace("sign", "door"))
  expect tab.texts(css("dialog .change-counts .kind")) == ["1 renamed"]
  tab.click("Update the board")
  expect column(tab, "French", :reviewed) == ["door"]
}

test "a blank string that's filled in keeps its limit and note" {
  set_time_limit(120s)
  tab = open_own_board("# Keep it short\nhint1 [10] =")
  tab.click("Paste new source")
  tab.paste("Source strings", "hint1 = Go north\nhint2 =")
  expect tab.texts(css("td .label")) == ["hint1", "hint2"]
  expect tab.texts(css("td .kind")) == ["Reworded", "Added"]
  tab.click("Update the board")
  tab.click("Paste new source")
  tab.click("Start from the current list")
  expect tab.value("Source strings") == "# Keep it short\nhint1 [10] = Go north\nhint2 = \n"
}

test "a JSON source may have comments, which are neither notes nor exported" {
  set_time_limit(120s)
  tab = open_board(empty_board)
  tab.click("Paste new source")
  tab.paste("Source strings", "\{\n  // The menu\n  \"a\": \"Sail\" /* a verb */\n}")
  expect tab.is_visible("JSON, 1 string")
  tab.click("Update the board")
  tab.click("Edit a in French")
  expect tab.count(css(".note")) == 0
  tab.click("Close")
  expect french_export(tab) == "\{\n  \"a\": \"Sail\"\n}\n"
}
