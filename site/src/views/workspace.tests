import test_tabs { css, open_tab, role }
import ../helpers { open_own_board, translate, update_source }

with test_tabs

test "the latest update's changes can be looked up" {
  tab = open_tab("/")
  tab.click("What changed")
  expect tab.is_visible("Source version 2")
  expect tab.texts(css(".change-counts .kind"))
    == ["2 added", "2 reworded", "1 renamed", "1 removed"]
  expect tab.texts(css("td .label")) == [
    "menu.options → menu.settings",
    "otter.lost",
    "otter.found",
    "tip.lantern",
    "tip.fog",
    "shop.bait",
  ]
  expect tab.has_text(css(".shelf"), "kept for 1 removed string.")
}

test "the table has a string in every language, and opens its cards" {
  tab = open_tab("/")
  tab.click("All strings")
  expect tab.count(css("td .label")) == 13
  tab.type(css("main input"), "ausverkauft")
  expect tab.texts(css("td button"))
    == ["Seen in game Épuisé", "Drafted Leider ausverkauft", "Untranslated"]
  tab.click(css("td [data-stage=drafted]"))
  expect tab.is_visible(role(:dialog, "shop.sold in German"))
}

test "wherever a translation is beside today's wording, it's marked as old just if it is" {
  set_time_limit(120s)
  tab = open_own_board("a = Leave")
  translate(tab, "a", "Quitter", :reviewed)
  is_old = each(true, false)
  wording = if is_old { "Delete my save" } else { "Leave" }
  update_source(tab, "a = {wording}\nb = {wording}")
  for (button, place) in [
    ("All strings", "tr"),
    ("Cards", ".string-card"),
    ("Edit a in French", "dialog"),
    ("Edit b in French", ".suggestion"),
  ] {
    tab.click(button)
    shown = tab.texts(css(place))
    expect shown.count(text => text.contains("Old translation Quitter"))
      == if is_old { 1 } else { 0 }
    if button.starts_with("Edit") { tab.click("Close") }
  }
}

test "a removed string that returns is shown as restored, and is no longer said to be kept" {
  set_time_limit(120s)
  both = "a = Sail\nb = Row"
  tab = open_own_board(both)
  translate(tab, "b", "Ramez", :reviewed)
  update_source(tab, "a = Sail")
  tab.click("What changed")
  expect tab.has_text(css("main"), "being kept for 1 removed string.")
  tab.click("Cards")

  tab.click("Paste new source")
  tab.paste("Source strings", both)
  expect tab.texts(css("dialog .change-counts .kind")) == ["1 restored"]
  tab.click("Update the board")
  expect tab.texts(css(".stage[data-stage=reviewed] :is(.label, .kind, .translation)"))
    == ["b", "Restored", "Ramez"]
  tab.click("What changed")
  expect tab.is_visible("Source version 3") and not tab.has_text(css("main"), "being kept")
}
