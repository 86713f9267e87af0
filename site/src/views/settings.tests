import test_tabs { css, open_tab }
import ../helpers { add_languages, choose_from_menu, column, open_board, update_source }

with test_tabs

test "a developer starts her own board" {
  tab = open_tab("/")
  tab.click("Start your own")
  expect tab.is_disabled("Create the board")
  tab.type("Game", "Moss")
  add_languages(tab, ["polish", "PL", "Welsh"])
  tab.click("Create the board")
  expect tab.is_visible("This board has no strings yet.") and tab.count(css(".welcome")) == 0
  tab.paste("Source strings", "a = Grow\nspacer =")
  tab.click("Update the board")
  tab.reload()
  expect tab.texts(css("h1, .lane h2")) == ["Moss", "Polish", "Welsh"]
  expect column(tab, "Welsh", :untranslated) == ["a"]
}

test "a language that's taken away comes back with its translations" {
  tab = open_tab("/")
  choose_from_menu(tab, "Game and languages")
  tab.press_in(css("#languages"), "backspace")
  tab.focus("Game")
  tab.click("Save")
  expect tab.texts(css(".lane h2")) == ["French", "German"]
  choose_from_menu(tab, "Game and languages")
  add_languages(tab, ["Ukrainian"])
  tab.click("Save")
  expect column(tab, "Ukrainian", :reviewed) == ["menu.start", "menu.settings"]
}

test "a board with work on it isn't replaced without asking" {
  tab = open_tab("/")
  tab.click("Move heron.thanks in German to Reviewed")
  choose_from_menu(tab, "New board")
  tab.type("Game", "Moss")
  tab.click("Create the board")
  tab.click("Cancel")
  expect tab.texts(css("h1")) == ["Moonlit Ferry"]
}

test "saving a new name keeps a lane that another tab has just added" {
  set_time_limit(120s)
  (naming, adding) = (open_tab("/"), open_tab("/"))
  choose_from_menu(naming, "Game and languages")
  choose_from_menu(adding, "Game and languages")
  add_languages(adding, ["Polish"])
  adding.click("Save")
  naming.type("Game", "Moss")
  naming.click("Save")
  for tab in [naming, adding] {
    expect tab.texts(css("h1, .lane h2")) == ["Moss", "French", "German", "Ukrainian", "Polish"]
  }
}

test "a board that has strings but no lanes asks for a language" {
  set_time_limit(120s)
  tab = open_board(`{"game":"Ferry"}`)
  update_source(tab, "a = Sail")
  expect tab.is_visible("The strings are in. Each language that you add gets a lane.")
  tab.click("Add a language")
  add_languages(tab, ["French"])
  tab.click("Save")
  expect column(tab, "French", :untranslated) == ["a"]
}
