import test_tabs { css, open_tab }

with test_tabs

test "the page and its dialogs fit a phone" {
  set_time_limit(120s)
  tab = open_tab("/")
  tab.resize(390, 800)
  for section in ["All strings", "What changed", "Cards"] {
    tab.click(section)
    expect not tab.overflows_horizontally(css("html"))
  }

  for button in [
    "Try an update",
    "Edit otter.lost in French",
    "Export French",
    "French worksheet",
  ] {
    tab.click(button)
    expect not tab.overflows_horizontally(css("dialog"))
    tab.click("Close")
  }
}

// "All languages" takes about 105 pixels on a phone, and a field's icon and padding 45 more.
const least_field_width = 150.0
const least_margin = 8.0

test "the search box and the language picker have room for their words" {
  set_time_limit(120s)
  tab = open_tab("/")
  tab.type("Search the cards", "lantern")
  for width in [390, 320, 360, 430, 480, 540, 600, 769, 1280] {
    tab.resize(width, 800)
    for field in tab.bounding_boxes(css("main :is(input, select)")) {
      expect field.width >= least_field_width
    }

    expect not tab.overflows_horizontally(css("html"))
  }
}

test "a table's first and last columns keep clear of its edges" {
  set_time_limit(120s)
  tab = open_tab("/")
  tab.click(each("What changed", "All strings"))

  // In any narrower window the rows are cards, which have no edges.
  for width in [769, 1280] {
    tab.resize(width, 800)
    edges = tab.bounding_box(css("table"))
    for box in tab.bounding_boxes(css("td :is(.label, .game-text, button)")) {
      expect box.x >= edges.x + least_margin
      expect box.x + box.width <= edges.x + edges.width - least_margin
    }
  }
}

test "random use doesn't break the page" {
  set_time_limit(120s)
  open_tab("/").run_random_steps(60)
}
