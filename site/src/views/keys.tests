import test_tabs { open_tab, role }
import ../helpers { column, in_lane }

with test_tabs

test "a card is moved, and the move undone and redone, by the keys" {
  tab = open_tab("/")
  tab.press_in(in_lane("French", ".stage[data-stage=reviewed] li:first-child > button"), "space")
  tab.press("right")
  tab.press("space")
  expect column(tab, "French", :seen).has("hud.fare")
  tab.press("ctrl+z")
  expect column(tab, "French", :reviewed).has("hud.fare")
  tab.press("ctrl+shift+z")
  expect column(tab, "French", :seen).has("hud.fare")
}

test "keys open dialogs, except while someone is typing" {
  tab = open_tab("/")
  for (key, title) in [("?", "Shortcuts"), ("n", "New source file")] {
    tab.press(key)
    expect tab.is_visible(role(:dialog, title))
    tab.press("escape")
  }

  tab.press("/")
  tab.press("n")
  expect tab.value("Search the cards") == "n"
}
