import test_tabs { BrowserTab, css, open_tab }
import ./helpers { add_languages, choose_from_menu, column, translate }

with test_tabs

test "the example in README.md runs as it's shown" {
  set_time_limit(120s)
  tab = open_tab("/")
  tab.click("Start your own")
  tab.type("Game", "Moss")
  add_languages(tab, ["French"])
  tab.click("Create the board")

  greeting = `greeting = Hello, {player}!`
  counts = css("dialog .change-counts .kind")
  tab.paste("Source strings", "menu.start [16] = Set sail\nmenu.quit = Quit\n{greeting}")
  expect tab.texts(counts) == ["3 added"]
  tab.click("Update the board")
  expect column(tab, "French", :untranslated) == ["menu.start", "menu.quit", "greeting"]

  translate(tab, "menu.start", "Lever l'ancre", :reviewed)
  translate(tab, "menu.quit", "Quitter", :reviewed)
  tab.click("Edit greeting in French")
  tab.type("Translation", `Bonjour, {joueur} !`)
  expect tab.is_visible(`Has {joueur} in place of {player}`) and tab.is_disabled("Mark reviewed")
  tab.type("Translation", `Bonjour, {player} !`)
  tab.click("Mark reviewed")

  tab.click("Paste new source")
  tab.paste("Source strings", "menu.play [16] = Set sail\nmenu.quit = Save and quit\n{greeting}")
  expect tab.texts(counts) == ["1 reworded", "1 renamed"]
  expect tab.texts(css(".workloads :is(dt, dd)")) == ["French", "0 → 1 to do"]
  expect tab.texts(css("td :is(.label, .kind)"))
    == ["menu.start → menu.play", "Renamed", "menu.quit", "Reworded"]
  tab.click("Update the board")
  expect column(tab, "French", :reviewed) == ["greeting", "menu.play"]
  expect column(tab, "French", :drafted) == ["menu.quit"]
  expect tab.texts(css(".old")) == ["Old translation Quitter"]

  tab.click("Export French")
  expect tab.is_visible("This has 2 reviewed translations. The original stands in for 1 more.")
  tab.click("Download fr.txt")
  expect tab.downloads()[0].text().lines()
    == ["menu.play = Lever l'ancre", "menu.quit = Save and quit", `greeting = Bonjour, {player} !`]
}

test "the page and its dialogs fit a phone" {
  set_time_limit(120s)
  tab = open_tab("/")
  tab.resize(390, 800)
  for section in ["All strings", "What changed", "Cards"] {
    tab.click(section)
    expect not tab.overflows_horizontally(css("html"))
  }

  for button in [
    "Try an update",
    "Edit otter.lost in French",
    "Export French",
    "French worksheet",
    "Replace in French",
  ] {
    tab.click(button)
    expect not tab.overflows_horizontally(css("dialog"))
    tab.click("Close")
  }

  choose_from_menu(tab, "Placeholders")
  tab.type("Your own codes", "W".repeat(30))
  tab.click("Add code")
  expect not tab.overflows_horizontally(css("dialog"))
}

// "All languages" takes about 105 pixels on a phone, and a field's icon and padding 45 more.
const least_field_width = 150.0
const least_margin = 8.0

test "the search box and the language picker have room for their words" {
  set_time_limit(120s)
  tab = open_tab("/")
  tab.type("Search the cards", "lantern")
  for width in [390, 320, 360, 430, 480, 540, 600, 769, 1280] {
    tab.resize(width, 800)
    for field in tab.bounding_boxes(css("main :is(input, select)")) {
      expect field.width >= least_field_width
    }

    expect not tab.overflows_horizontally(css("html"))
  }
}

test "a table's first and last columns keep clear of its edges" {
  set_time_limit(120s)
  tab = open_tab("/")
  tab.click(each("What changed", "All strings"))

  // In any narrower window the rows are cards, which have no edges.
  for width in [769, 1280] {
    tab.resize(width, 800)
    edges = tab.bounding_box(css("table"))
    for box in tab.bounding_boxes(css("td :is(.label, .game-text, button)")) {
      expect box.x >= edges.x + least_margin
      expect box.x + box.width <= edges.x + edges.width - least_margin
    }
  }
}

test "random use doesn't break the page" {
  set_time_limit(120s)
  open_tab("/").run_random_steps(60)
}

// Whether the dialog's main button is within its edges, and so within the window.
fn shows_main_button(tab: BrowserTab) -> Bool {
  (frame, button) = (tab.bounding_box(css("dialog")), tab.bounding_box(css("dialog .primary")))
  button.y >= frame.y and button.y + button.height <= frame.y + frame.height
}

test "the worksheet's button is in sight under two replaced drafts" {
  set_time_limit(120s)
  tab = open_tab("/")
  tab.resize(1280, 800)
  tab.click("German worksheet")
  tab.paste("Returned translations", "heron.thanks = Danke\nshop.sold = Leer")
  expect tab.count(css("dialog tbody tr")) == 2 and shows_main_button(tab)
}

test "each dialog's main button is in sight in a low window" {
  set_time_limit(120s)
  tab = open_tab("/")
  tab.resize(each(1280, 390), 360)
  for button in [
    "Try an update",
    "Edit otter.lost in French",
    "Export French",
    "French worksheet",
    "Replace in French",
  ] {
    tab.click(button)
    expect shows_main_button(tab)
    tab.click("Close")
  }

  for item in ["Game and languages", "Placeholders", "Backup", "New board"] {
    choose_from_menu(tab, item)
    expect shows_main_button(tab)
    tab.click("Close")
  }
}

test "a lane's buttons and a long preview of Replace fit a phone" {
  set_time_limit(120s)
  width = each(320, 390)
  tab = open_tab("/")
  tab.resize(width, 640)
  buttons = tab.bounding_boxes(css(".lane > header button"))
  expect buttons.size == 9
  for box in buttons { expect box.x >= 0.0 and box.x + box.width <= F64(width) }

  tab.click("Replace in French")
  expect tab.is_focused("Find")
  tab.type("Find", "n")
  tab.type("Replace with", "W".repeat(40))
  expect not tab.overflows_horizontally(css("dialog")) and shows_main_button(tab)
  frame = tab.bounding_box(css("dialog"))
  expect frame.x >= 0.0 and frame.x + frame.width <= F64(width)
  texts = tab.bounding_boxes(css("dialog td .game-text"))
  expect texts.size == 14
  for box in texts {
    expect box.x >= frame.x and box.x + box.width <= frame.x + frame.width
  }
}
