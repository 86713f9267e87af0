import test_tabs { BrowserTab, css, open_tab, role }
import ../helpers { choose_from_menu, column, in_lane, switch_styles, update_source }

with test_tabs

fn review(tab: BrowserTab, label: Str, language: Str, text: Str) {
  tab.click("Edit {label} in {language}")
  tab.type("Translation", text)
  tab.click("Mark reviewed")
}

fn switched_on(tab: BrowserTab) -> List<Text> {
  choose_from_menu(tab, "Placeholders")
  titles = Style.all.map(style => Text(style.title)).filter(title => tab.is_checked(title))
  tab.click("Close")
  titles
}

fn setbacks(tab: BrowserTab) -> List<Text> { tab.texts(css(".setbacks :is(dt, dd)")) }

const first_titles: List<Text> = ["Braces", "Printf", "Tags"]

test "switching a style on sends back what it breaks, as the dialog said, in one step" {
  set_time_limit(120s)
  tab = open_tab("/")
  update_source(tab, "a = Hi [player]\nb = Leave")
  review(tab, "a", "French", "Salut [joueur]")
  review(tab, "b", "French", "Partir")
  review(tab, "a", "German", "Hallo [player]")
  for language in ["French", "German"] { tab.click("Move a in {language} to Seen in game") }

  choose_from_menu(tab, "Placeholders")
  expect tab.texts(css("#affected-square_brackets")) == ["Changes 1 string"]
  expect tab.count(css(".affected", text: "Changes 0 strings")) == 8
  tab.click("Square brackets")
  expect setbacks(tab) == ["French", "1 card", "German", "0 cards", "Ukrainian", "0 cards"]
  expect tab.is_visible("1 card would go back.")
  tab.click("Save")
  expect column(tab, "French", :drafted) == ["a"] and column(tab, "French", :reviewed) == ["b"]
  expect column(tab, "German", :seen) == ["a"]
  expect tab.texts(in_lane("French", ":is(.translation, .problem)"))
    == ["Salut [joueur]", "Has [joueur] in place of [player]", "Partir"]
  tab.click("Export French")
  tab.click("Download fr.txt")
  tab.click("Close")
  expect tab.downloads()[0].text() == "a = Hi [player]\nb = Partir\n"

  tab.click("Undo")
  expect column(tab, "French", :seen) == ["a"] and switched_on(tab) == first_titles
  tab.click("Redo")
  expect column(tab, "French", :drafted) == ["a"]
  expect switched_on(tab) == first_titles + ["Square brackets"]
  switch_styles(tab, ["Square brackets"])
  expect column(tab, "French", :drafted) == ["a"] and switched_on(tab) == first_titles
}

test "a switch's count goes by the other switches as they're shown" {
  tab = open_tab("/")
  update_source(tab, "a = %d%% done\nb = %d%% left\nc = %n% more")
  choose_from_menu(tab, "Placeholders")
  expect tab.texts(css("#affected-percent_names")) == ["Changes 1 string"]
  tab.click("Printf")
  expect tab.texts(css("#affected-percent_names")) == ["Changes 3 strings"]
  tab.click("Close")
  tab.click("Discard")
  expect switched_on(tab) == first_titles
}

test "cards that are kept for a removed string or lane go back too" {
  set_time_limit(120s)
  tab = open_tab("/")
  choose_from_menu(tab, "Game and languages")
  add_language(tab, "Polish")
  update_source(tab, "a = Hi [player]\nc = Bye [player]")
  review(tab, "c", "French", "Adieu")
  review(tab, "a", "French", "Salut [player]")
  review(tab, "a", "Polish", "Cześć")
  update_source(tab, "a = Hi [player]")
  choose_from_menu(tab, "Game and languages")
  tab.press_in(css("#languages"), "backspace")
  tab.focus("Game")
  tab.click("Save")

  choose_from_menu(tab, "Placeholders")
  tab.click("Square brackets")
  expect setbacks(tab) == [
    "French", "1 card (1 kept for removed strings)", "German", "0 cards", "Ukrainian", "0 cards",
    "Polish (lane taken away)", "1 card",
  ]
  tab.click("Save")

  update_source(tab, "z = Hi [player]\nc = Bye [player]")
  choose_from_menu(tab, "Game and languages")
  add_language(tab, "Polish")
  expect column(tab, "French", :drafted) == ["c"] and column(tab, "French", :reviewed) == ["z"]
  expect column(tab, "Polish", :drafted) == ["z"]
  expect tab.texts(css(".translation")) == ["Adieu", "Salut [player]", "Cześć"]
}

fn add_language(tab: BrowserTab, name: Str) {
  tab.type(css("#languages"), name)
  tab.press("enter")
  tab.focus("Game")
  tab.click("Save")
}

test "saving keeps another tab's switch, and checks its review" {
  set_time_limit(120s)
  (here, there) = (open_tab("/"), open_tab("/"))
  update_source(here, "a = Hi $name")
  choose_from_menu(here, "Placeholders")
  here.click("Dollar names")
  switch_styles(there, ["Numbered"])
  review(there, "a", "French", "Salut")
  expect here.is_checked("Numbered") and here.is_visible("1 card would go back.")
  here.click("Save")
  for tab in [here, there] {
    expect switched_on(tab) == first_titles + ["Dollar names", "Numbered"]
    expect column(tab, "French", :drafted) == ["a"]
  }
}

test "the editor highlights, inserts and checks the placeholders that were chosen" {
  set_time_limit(120s)
  tab = open_tab("/")
  update_source(tab, "a = Hi [player]\nb = %1 hits %2")
  expect tab.count(css(".placeholder")) == 0
  switch_styles(tab, ["Square brackets", "Numbered"])
  tab.click("Edit a in French")
  expect tab.texts(css(".speech .placeholder")) == ["[player]"]
  tab.type("Translation", "Salut ")
  expect tab.is_disabled("Mark reviewed")
  tab.click("Insert [player]")
  expect tab.value("Translation") == "Salut [player]"
  tab.click("Mark reviewed")

  tab.click("Edit b in French")
  tab.type("Translation", "%2 est frappé par %1")
  expect tab.texts(css(".verdict p")) == ["Passes the checks"]

  // A rewording is drawn by other code.
  tab.click("Mark reviewed")
  update_source(tab, "a = Hey [player]")
  expect tab.texts(in_lane("French", ".rewording code")) == ["[player]"]
}

test "returned sheets, Problems and Review all follow the choice" {
  set_time_limit(120s)
  tab = open_tab("/")
  update_source(tab, "a = %1 took %2 damage\nb = Got %count% coins")
  switch_styles(tab, ["Percent names", "Numbered"])
  tab.click("French worksheet")
  tab.paste("Returned translations", "a = Aïe\nb = %count% pièces")
  expect tab.texts(css(".outcome"))
    == ["1 to be drafted: b", "1 to be drafted, with a placeholder or length to mend: a"]
  tab.click("Add 2 drafts")
  tab.click("Problems")
  expect column(tab, "French", :drafted) == ["a"]
  tab.click("All cards")
  tab.click("Review all in French")
  expect tab.is_visible("Mark 1 draft in French as reviewed?")
  tab.click("Mark reviewed")
  expect column(tab, "French", :drafted) == ["a"] and column(tab, "French", :reviewed) == ["b"]
}
