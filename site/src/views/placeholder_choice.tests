import test_tabs { BrowserTab, css, open_tab }
import ../helpers {
  add_languages, choose_from_menu, column, empty_board, in_lane, open_backup, open_board,
  switch_styles, translate, update_source,
}

with test_tabs

fn switched_on(tab: BrowserTab) -> List<Text> {
  choose_from_menu(tab, "Placeholders")
  titles = Style.all.map(style => Text(style.title)).filter(title => tab.is_checked(title))
  tab.click("Close")
  titles
}

fn setbacks(tab: BrowserTab) -> List<Text> { tab.texts(css(".setbacks :is(dt, dd)")) }

const first_titles: List<Text> = ["Braces", "Printf", "Tags"]

test "switching a style on sends back what it breaks, as the dialog said, in one step" {
  set_time_limit(120s)
  tab = open_tab("/")
  update_source(tab, "a = Hi [player]\nb = Leave")
  translate(tab, "a", "Salut [joueur]", :reviewed)
  translate(tab, "b", "Partir", :reviewed)
  translate(tab, "a", "Hallo [player]", :reviewed, language: "German")
  for language in ["French", "German"] { tab.click("Move a in {language} to Seen in game") }

  choose_from_menu(tab, "Placeholders")
  expect tab.texts(css("#affected-square_brackets")) == ["Affects 1 string"]
  expect tab.count(css(".affected", text: "Affects 0 strings")) == 8
  tab.click("Square brackets")
  expect setbacks(tab) == ["French", "1 card", "German", "0 cards", "Ukrainian", "0 cards"]
  expect tab.is_visible("1 card would go back.")
  tab.click("Save")
  expect column(tab, "French", :drafted) == ["a"] and column(tab, "French", :reviewed) == ["b"]
  expect column(tab, "German", :seen) == ["a"]
  expect tab.texts(in_lane("French", ":is(.translation, .problem)"))
    == ["Salut [joueur]", "Has [joueur] in place of [player]", "Partir"]
  tab.click("Export French")
  tab.click("Download fr.txt")
  tab.click("Close")
  expect tab.downloads()[0].text() == "a = Hi [player]\nb = Partir\n"

  tab.click("Undo")
  expect column(tab, "French", :seen) == ["a"] and switched_on(tab) == first_titles
  tab.click("Redo")
  expect column(tab, "French", :drafted) == ["a"]
  expect switched_on(tab) == first_titles + ["Square brackets"]
  switch_styles(tab, ["Square brackets"])
  expect column(tab, "French", :drafted) == ["a"] and switched_on(tab) == first_titles
}

test "a switch's count goes by the other switches as they're shown" {
  set_time_limit(120s)
  tab = open_tab("/")
  update_source(tab, "a = %d%% done\nb = %d%% left\nc = %n% more")
  choose_from_menu(tab, "Placeholders")
  expect tab.texts(css("#affected-percent_names")) == ["Affects 1 string"]
  tab.click("Printf")
  expect tab.texts(css("#affected-percent_names")) == ["Affects 3 strings"]
  tab.click("Close")
  tab.click("Discard")
  expect switched_on(tab) == first_titles
}

test "cards that are kept for a removed string or lane go back too" {
  set_time_limit(120s)
  tab = open_tab("/")
  choose_from_menu(tab, "Game and languages")
  add_languages(tab, ["Polish"])
  tab.click("Save")
  update_source(tab, "a = Hi [player]\nc = Bye [player]")
  translate(tab, "c", "Adieu", :reviewed)
  translate(tab, "a", "Salut [player]", :reviewed)
  translate(tab, "a", "Cześć", :reviewed, language: "Polish")
  update_source(tab, "a = Hi [player]")
  choose_from_menu(tab, "Game and languages")
  tab.press_in(css("#languages"), "backspace")
  tab.focus("Game")
  tab.click("Save")

  choose_from_menu(tab, "Placeholders")
  tab.click("Square brackets")
  expect setbacks(tab) == [
    "French", "1 card (1 kept for removed strings)", "German", "0 cards", "Ukrainian", "0 cards",
    "Polish (lane taken away)", "1 card",
  ]
  tab.click("Save")

  update_source(tab, "z = Hi [player]\nc = Bye [player]")
  choose_from_menu(tab, "Game and languages")
  add_languages(tab, ["Polish"])
  tab.click("Save")
  expect column(tab, "French", :drafted) == ["c"] and column(tab, "French", :reviewed) == ["z"]
  expect column(tab, "Polish", :drafted) == ["z"]
  expect tab.texts(css(".translation")) == ["Adieu", "Salut [player]", "Cześć"]
}

test "saving keeps another tab's switch, and checks its review" {
  set_time_limit(120s)
  (here, there) = (open_tab("/"), open_tab("/"))
  update_source(here, "a = Hi $name")
  choose_from_menu(here, "Placeholders")
  here.click("Dollar names")
  switch_styles(there, ["Numbered"])
  translate(there, "a", "Salut", :reviewed)
  expect here.is_checked("Numbered") and here.is_visible("1 card would go back.")
  here.click("Save")
  for tab in [here, there] {
    expect switched_on(tab) == first_titles + ["Dollar names", "Numbered"]
    expect column(tab, "French", :drafted) == ["a"]
  }
}

test "the editor highlights, inserts and checks the placeholders that were chosen" {
  set_time_limit(120s)
  tab = open_tab("/")
  update_source(tab, "a = Hi [player]\nb = %1 hits %2")
  expect tab.count(css(".placeholder")) == 0
  switch_styles(tab, ["Square brackets", "Numbered"])
  tab.click("Edit a in French")
  expect tab.texts(css(".speech .placeholder")) == ["[player]"]
  tab.type("Translation", "Salut ")
  expect tab.is_disabled("Mark reviewed")
  tab.click("Insert [player]")
  expect tab.value("Translation") == "Salut [player]"
  tab.click("Mark reviewed")

  tab.click("Edit b in French")
  tab.type("Translation", "%2 est frappé par %1")
  expect tab.texts(css(".verdict p")) == ["Passes the checks"]

  // A rewording is drawn by other code.
  tab.click("Mark reviewed")
  update_source(tab, "a = Hey [player]")
  expect tab.texts(in_lane("French", ".rewording code")) == ["[player]"]
}

test "returned sheets, Problems and Review all follow the choice" {
  set_time_limit(120s)
  tab = open_tab("/")
  update_source(tab, "a = %1 took %2 damage\nb = Got %count% coins")
  switch_styles(tab, ["Percent names", "Numbered"])
  tab.click("French worksheet")
  tab.paste("Returned translations", "a = Aïe\nb = %count% pièces")
  expect tab.texts(css(".outcome"))
    == ["1 to be drafted: b", "1 to be drafted, with a placeholder or length to mend: a"]
  tab.click("Add 2 drafts")
  tab.click("Problems")
  expect column(tab, "French", :drafted) == ["a"]
  tab.click("All cards")
  tab.click("Review all in French")
  expect tab.is_visible("Mark 1 draft in French as reviewed?")
  tab.click("Mark reviewed")
  expect column(tab, "French", :drafted) == ["a"] and column(tab, "French", :reviewed) == ["b"]
}

fn add_code(tab: BrowserTab, code: Str) {
  tab.type("Your own codes", code)
  tab.press("enter")
}

fn listed_codes(tab: BrowserTab) -> List<Text> { tab.texts(css(".own-codes code")) }

test "a code of your own is counted, checked and can be taken away again" {
  set_time_limit(120s)
  tab = open_tab("/")
  update_source(tab, "a = @hero2 meets @hero and @Hero")
  translate(tab, "a", "@hero2 rencontre @héros", :reviewed)
  choose_from_menu(tab, "Placeholders")
  add_code(tab, "@hero2")
  tab.type("Your own codes", "@hero")
  expect tab.is_disabled("Save") and tab.is_visible("Add your code, or clear it.")
  tab.click("Add code")
  expect tab.is_visible("1 card would go back.")
  tab.click("Save")
  expect tab.texts(in_lane("French", ".source .placeholder")) == ["@hero2", "@hero"]
  expect tab.texts(css(".problem")) == ["Missing @hero"]

  choose_from_menu(tab, "Placeholders")
  tab.click("Remove @hero")
  tab.click("Save")
  expect tab.texts(in_lane("French", ".source .placeholder")) == ["@hero2"]
}

test "a code that's refused says why" {
  set_time_limit(120s)
  tab = open_tab("/")
  choose_from_menu(tab, "Placeholders")
  add_code(tab, "@ hero")
  expect tab.texts(css("dialog .alert")) == ["A code can't have white space in it."]
  add_code(tab, "x".repeat(31))
  expect tab.texts(css("dialog .alert")) == ["A code can't have more than 30 characters."]

  codes = List.filled_by(20, i => "&a,{i};")
  for code in codes + ["@hero"] { add_code(tab, code) }
  expect tab.texts(css("dialog .alert")) == [too_many] and listed_codes(tab) == codes
}

const too_many = "A game can't have more than 20 codes of its own. Remove one first."

test "two tabs' codes are both kept, but not past 20" {
  set_time_limit(120s)
  (here, there) = (open_tab("/"), open_tab("/"))
  for tab in [here, there] { choose_from_menu(tab, "Placeholders") }
  add_code(here, "@hero")
  codes = List.filled_by(20, i => "@{i}")
  for code in codes { add_code(there, code) }
  there.click("Save")
  here.click("Save")
  expect here.has_text(css(".toast"), too_many)
  here.click("Remove @0")
  here.click("Save")
  choose_from_menu(there, "Placeholders")
  expect listed_codes(there) == codes[1..] + ["@hero"]
}

fn saved_choice(tab: BrowserTab) -> List<Text> {
  choose_from_menu(tab, "Placeholders")
  codes = listed_codes(tab)
  tab.click("Close")
  switched_on(tab) + codes
}

// The page saved this before there was a choice.
const older_backup = `{"translation_update_board":{"game":"Ferry",`
  + `"languages":[{"code":"fr","name":"French"}],"entries":[`
  + `{"stet_version":3,"source":{"label":"a","text":"Hi $name","note":""},`
  + `"cards":{"fr":{"stage":"seen","text":"Salut"}}},`
  + `{"stet_version":3,"source":{"label":"b","text":"@hero wins","note":""},`
  + `"cards":{"fr":{"stage":"reviewed","text":"Gagné"}}}],`
  + `"shelf":[],"version":1,"changes":[],"is_sample":false}}`

test "a reload and a backup keep the choice, and an older backup or a new board has the first three" {
  set_time_limit(120s)
  tab = open_tab("/")
  choose_from_menu(tab, "Placeholders")
  for title in ["Tags", "Dollar names"] { tab.click(title) }
  add_code(tab, "@hero")
  tab.click("Save")
  tab.reload()
  chosen: List<Text> = ["Braces", "Printf", "Dollar names", "@hero"]
  expect saved_choice(tab) == chosen
  choose_from_menu(tab, "Backup")
  tab.click("Save a backup")
  tab.click("Close")

  other = open_tab("/", browser: "laptop")
  open_backup(other, tab.downloads()[0].body)
  expect saved_choice(other) == chosen
  open_backup(other, older_backup)
  other.click("Replace")
  expect saved_choice(other) == first_titles
  expect column(other, "French", :seen) == ["a"] and column(other, "French", :reviewed) == ["b"]

  choose_from_menu(tab, "New board")
  tab.type("Game", "Moss")
  tab.click("Create the board")
  tab.click("Replace")
  tab.click("Close")
  expect saved_choice(tab) == first_titles
}

test "a code that's only typed is asked about before it's lost" {
  set_time_limit(120s)
  tab = open_tab("/")
  choose_from_menu(tab, "Placeholders")
  tab.type("Your own codes", "@hero")
  tab.click("Close")
  expect tab.is_visible("Keep editing")
}

test "an update's preview names a style that's off, and switches nothing on" {
  set_time_limit(120s)
  file = "d = Hi $name\ne = %d%% done\nf = [b]Go[/b]"
  tab = open_tab("/")
  tab.click("Paste new source")
  tab.paste("Source strings", file)
  expect tab.texts(css(".style-hints li")) == ["Dollar names: $name in d"]
  expect tab.has_text(css(".style-hints"), "Board › Placeholders")
  tab.click("Update the board")
  expect switched_on(tab) == first_titles

  tab.click("Paste new source")
  for later in [file, "{file}\ng = Go on"] {
    tab.type("Source strings", later)
    expect tab.count(css(".style-hints")) == 0
  }

  expect tab.is_visible("1 added")
}

test "a code of your own checks the line breaks that a CSV has written out" {
  set_time_limit(120s)
  tab = open_board(empty_board)
  tab.click("Paste new source")
  tab.paste("Source strings", "label,text\n" + `a,Hello\nWorld`)
  expect tab.texts(css(".style-hints li")) == [`Backslash codes: \nWorld in a`]
  tab.click("Update the board")
  choose_from_menu(tab, "Placeholders")
  add_code(tab, `\n`)
  tab.click("Save")
  expect switched_on(tab) == first_titles

  tab.click("Edit a in French")
  tab.type("Translation", "Bonjour le monde")
  expect tab.texts(css(".verdict")) == [`Missing \n`]
  tab.type("Translation", `Bonjour\nle monde`)
  expect tab.texts(css(".verdict")) == ["Passes the checks"]
}
