import test_tabs { open_tab }
import ../helpers { choose_from_menu, translate }

with test_tabs

test "however a field is left, what was typed is either saved or asked about" {
  set_time_limit(5m)
  (button, field) = each(
    ("Edit menu.quit in French", "Translation"),
    ("Edit menu.quit in French", "Limit"),
    ("Edit menu.quit in French", "Note"),
    ("Paste new source", "Source strings"),
    ("French worksheet", "Returned translations"),
    ("Replace in French", "Find"),
    ("Replace in French", "Replace with"),
    ("Start your own", "Game"),
  )
  is_saved_when_left = field is "Limit" | "Note"

  tab = open_tab("/")
  tab.click(button)
  if is_saved_when_left { tab.click("Limit and note, for every language") }
  tab.type(field, "4321")
  way = each("Close", "escape", "reload")
  match way {
    "Close" => tab.click(way)
    "escape" => tab.press(way)
    else => tab.reload()
  }

  if way == "reload" {
    expect tab.browser_messages() == ["Leave site?"]
  } else if is_saved_when_left {
    expect tab.stored(:unsent, "board") is some(saved) and saved.contains("4321")
  } else {
    expect tab.is_visible("Keep editing")
  }
}

test "a reload asks about the board only if it couldn't be saved" {
  set_time_limit(120s)
  is_full = each(true, false)
  tab = open_tab("/")
  tab.set_storage_full(is_full)
  translate(tab, "tip.fog", "Sonnez", :drafted)
  choose_from_menu(tab, "Backup")
  tab.click("Save a backup")
  expect tab.downloads().size == 1 and tab.browser_messages().is_empty()
  tab.reload()
  expect tab.browser_messages().has("Leave site?") == is_full
}
