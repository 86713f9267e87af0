import test_tabs { css, open_tab }

with test_tabs

test "the page and its dialogs fit a phone" {
  set_time_limit(120s)
  tab = open_tab("/")
  tab.resize(390, 800)
  for section in ["All strings", "What changed", "Cards"] {
    tab.click(section)
    expect not tab.overflows_horizontally(css("html"))
  }

  for button in [
    "Try an update",
    "Edit otter.lost in French",
    "Export French",
    "French worksheet",
  ] {
    tab.click(button)
    expect not tab.overflows_horizontally(css("dialog"))
    tab.click("Close")
  }
}

test "random use doesn't break the page" {
  set_time_limit(120s)
  open_tab("/").run_random_steps(60)
}
