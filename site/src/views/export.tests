import test_tabs { BrowserTab, css, open_tab }
import ../helpers {
  choose_from_menu, column, french_export, open_backup, open_own_board, translate, update_source,
}

with test_tabs

test "an export has reviewed text, and the original for drafts and blanks" {
  tab = open_tab("/")
  tab.click("Export German")
  expect tab.texts(css(".summary"))
    == ["This has 5 reviewed translations. The original stands in for 8 more."]
  tab.click("Download de.txt")
  expect tab.downloads()[0].text().lines() == [
    "menu.start = Leinen los",
    "menu.settings = Optionen",
    "menu.quit = Beenden",
    "hud.fare = Fahrpreis: %d Münzen",
    `hud.night = Nacht {n} von {total}`,
    `heron.hello = Good evening, {player}. Room for one more?`,
    "heron.thanks = Keep the change.",
    `otter.lost = I lost my {item} near {place}.`,
    `otter.found = You found it! Thanks, {player}!`,
    `tip.lantern = Tap {button} to light the lantern.`,
    "tip.fog = Ring the bell in thick fog.",
    "shop.sold = Sold out",
    `end.summary = You carried <b>{count}</b> passengers home.`,
  ]
}

test "an export starts out in the source's format, and can take another" {
  tab = open_tab("/")
  update_source(tab, `{"ui": {"quit": "Quit"}}`)
  tab.click("Export French")
  tab.click("Download fr.json")
  tab.click("CSV")
  tab.click("Download fr.csv")
  expect tab.downloads().map(file => file.name) == ["fr.json", "fr.csv"]
  expect tab.downloads()[0].text().words().list().join("") == `{"ui":{"quit":"Quitter"}}`
  expect tab.downloads()[1].text() == "label,text\r\nui.quit,Quitter\r\n"
}

test "a nested file's names come out as they went in, even with dots in them" {
  tab = open_tab("/")
  update_source(tab, `{"ui": {"Quit...": "Quit", "v1.2": "News"}, "app.name": "Ferry"}`)
  tab.reload()
  tab.click("Export French")
  tab.click("Download fr.json")
  expect tab.downloads()[0].text().words().list().join("")
    == `{"ui":{"Quit...":"Quitter","v1.2":"News"},"app.name":"Ferry"}`
}

fn offered_format(tab: BrowserTab) -> Text {
  tab.click("Export French")
  pressed = tab.texts(css("dialog .segmented [aria-pressed=true]"))
  tab.click("Close")
  pressed.join(" ")
}

test "Undo and Redo of an update restore the format" {
  set_time_limit(120s)
  tab = open_tab("/")
  update_source(tab, `{"ui": {"quit": "Quit"}}`)
  update_source(tab, "label,text\ngo,Go")
  tab.click("Undo")
  expect offered_format(tab) == "Nested JSON"
  tab.click("Redo")
  expect offered_format(tab) == "CSV"
}

test "Undo and Redo retrace each update, whether it changed the strings, the format or both" {
  set_time_limit(5m)
  updates = [
    (`{"ui": {"go": "Go"}}`, "Nested JSON", "ui.go"),
    ("ui.go,Go", "CSV", "ui.go"),
    ("stop,Stop", "CSV", "stop"),
    (`{"wait": "Wait"}`, "JSON", "wait"),
    ("wait = Wait", "Lines", "wait"),
  ]
  tab = open_tab("/")
  for (file, _, _) in updates { update_source(tab, file) }
  for (button, visited) in [("Undo", [3, 2, 1, 0]), ("Redo", [1, 2, 3, 4])] {
    for at in visited {
      (_, format, label) = updates[at]
      tab.click(button)
      expect offered_format(tab) == format and column(tab, "French", :untranslated) == [label]
    }
  }
}

test "Undo and Redo of anything else leave a format that was chosen since" {
  set_time_limit(120s)
  tab = open_tab("/")
  update_source(tab, `{"menu.quit": "Save and quit"}`)
  tab.click("Move menu.quit in French to Reviewed")
  for (button, format) in [("Undo", "CSV"), ("Redo", "Lines")] {
    tab.click("Export French")
    tab.click(format)
    tab.click("Close")
    tab.click(button)
    expect offered_format(tab) == format
  }
}

test "a Lines export has commas, semicolons and spaces as themselves" {
  set_time_limit(120s)
  last_two = "wait;long = Wait\nintro = \u{3000}Once\n"
  tab = open_own_board("quit = Quit\nYes, please = Yes, please\n{last_two}")
  translate(tab, "Yes, please", "Oui, merci", :reviewed)
  translate(tab, "quit", "Quitter ", :reviewed)
  expect french_export(tab) == "quit = Quitter \nYes, please = Oui, merci\n{last_two}"
  tab.click("Export French")
  expect tab.count(css("dialog .alert")) == 0
}

test "the dialog names a label that a Lines export has to respell" {
  set_time_limit(120s)
  tab = open_own_board(`{"a=b": "Sum"}`)
  tab.click("Export French")
  expect tab.count(css("dialog .alert")) == 0
  tab.click("Lines")
  expect tab.texts(css("dialog .alert .label")) == ["a=b"]
  tab.click("Download fr.txt")
  expect tab.downloads()[0].text() == `a\u003db = Sum` + "\n"
}

const hello = `hello = \\C[2]Hello, \\n[1]` + "\n"
const doubled_source = hello + `path = Saved in C:\\Games\\` + "\n"

test "a game that doubles its backslashes gets them doubled, after a reload and a backup too" {
  set_time_limit(120s)
  tab = open_own_board(doubled_source)
  expect french_export(tab) == doubled_source
  translate(tab, "path", `Sauvé dans C:\Games\`, :reviewed)
  tab.reload()
  translated = hello + `path = Sauvé dans C:\\Games\\` + "\n"
  expect french_export(tab) == translated

  choose_from_menu(tab, "Backup")
  tab.click("Save a backup")
  other = open_tab("/", browser: "laptop")
  open_backup(other, tab.downloads()[2].body)
  expect french_export(other) == translated
}

test "backslashes follow the last source, and its Undo" {
  set_time_limit(120s)
  tab = open_own_board(hello)
  mixed = `hello = \C[2]Hello, \\n[1]` + "\n"
  update_source(tab, mixed)
  expect french_export(tab) == mixed
  tab.click("Undo")
  expect french_export(tab) == hello
}

fn start_from_list(tab: BrowserTab) -> Text {
  tab.click("Paste new source")
  tab.click("Start from the current list")
  tab.value("Source strings")
}

test "a JSON game's export is still JSON after an update from the current list" {
  set_time_limit(120s)
  tab = open_own_board(`{"a": "Sail"}`)
  tab.type("Source strings", start_from_list(tab) + "b = Row")
  tab.click("Update the board")
  expect french_export(tab).words().list().join("") == `{"a":"Sail","b":"Row"}`
}

test "the current list changes nothing, whatever the game's format and backslashes" {
  set_time_limit(120s)
  tab = open_own_board(each(doubled_source, `a = \C[2]Go`, `{"ui": {"go": " \\Go "}}`, `a,\\Go`))
  tab.reload()
  exported = french_export(tab)
  _ = start_from_list(tab)
  expect tab.is_visible("No label, text or limit has changed.")
  tab.click("Update the board")
  expect french_export(tab) == exported and tab.is_disabled("Undo")
}

test "an edited list leaves the export's backslashes as they were, however it spells its own" {
  set_time_limit(120s)
  (first, typed) = each((`a = \\G`, `b = \G`), (`a = Go`, `b = \\G`))
  tab = open_own_board(first)
  tab.type("Source strings", start_from_list(tab) + typed)
  tab.click("Update the board")
  expect french_export(tab).lines() == [first, if first == `a = Go` { `b = \G` } else { `b = \\G` }]
}

test "a file that takes the current list's place sets the format as usual" {
  set_time_limit(120s)
  tab = open_own_board(`{"a": "Sail"}`)
  tab.add_file("en.txt", "text/plain", "a = Sail".bytes)
  _ = start_from_list(tab)
  is_opened = each(true, false)
  if is_opened {
    tab.drop_files(css(".paste"), ["en.txt"])
  } else {
    tab.type("Source strings", "a,Sail")
  }

  tab.click("Update the board")
  expect offered_format(tab) == if is_opened { "Lines" } else { "CSV" }
}

test "Undo of an edited list leaves a format that was chosen since" {
  set_time_limit(120s)
  tab = open_own_board(`{"a": "Sail"}`)
  tab.type("Source strings", start_from_list(tab) + "b = Row")
  tab.click("Update the board")
  expect column(tab, "French", :untranslated) == ["a", "b"]
  tab.click("Export French")
  tab.click("CSV")
  tab.click("Close")
  tab.click("Undo")
  expect column(tab, "French", :untranslated) == ["a"] and offered_format(tab) == "CSV"
  expect french_export(tab) == "label,text\r\na,Sail\r\n"
}
