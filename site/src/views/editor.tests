import csv
import test_tabs { BrowserTab, css, open_tab, role, wait }
import ../helpers {
  column, in_lane, open_own_board, return_file, review_all_french, translate, update_source,
}

with test_tabs

test "a damaged placeholder blocks the review until it's mended" {
  tab = open_tab("/")
  tab.click("Edit heron.hello in French")
  expect tab.is_disabled("Mark reviewed")
  expect tab.texts(css(".verdict")) == [`Has {joueur} in place of {player}`]
  tab.type("Translation", "Hé, !")
  tab.press("left")
  tab.click(`Insert {player}`)
  expect tab.value("Translation") == `Hé, {player}!` and tab.is_focused("Translation")
  tab.click("Mark reviewed")
  expect column(tab, "French", :reviewed).has("heron.hello")
}

test "what's over the limit is marked, and can be saved only as a draft" {
  tab = open_tab("/")
  tab.click("Edit shop.sold in French")
  tab.type("Translation", "Épuisé pour ce soir")
  expect tab.texts(css("dialog .length")) == ["19/12"] and tab.texts(css("mark")) == ["ce soir"]
  expect tab.is_disabled("Mark reviewed")
  tab.click("Save draft")
  expect column(tab, "French", :drafted).has("shop.sold")
}

test "the old translation stays in sight while a new one is drafted" {
  tab = open_tab("/")
  translate(tab, "tip.lantern", `Touchez {button}.`, :drafted)
  tab.click("Edit tip.lantern in French")
  expect tab.texts(css("dialog del")) == ["Hold"] and tab.texts(css("dialog ins")) == ["Tap"]
  expect tab.has_text(css("dialog .old"), `Maintenez {button} pour allumer la lanterne.`)
}

test "after a second rewording, the old translation is still beside its own wording" {
  set_time_limit(120s)
  tab = open_tab("/")
  update_source(tab, `tip.lantern = Press {button} to light the lantern.`)
  expect tab.texts(in_lane("French", "del")) == ["Hold"]
  tab.click("Edit tip.lantern in French")
  expect tab.texts(css("dialog del")) == ["Hold"] and tab.texts(css("dialog ins")) == ["Press"]
}

test "closing asks before it throws typing away" {
  tab = open_tab("/")
  tab.click("Edit tip.fog in French")
  tab.type("Translation", "Sonnez")
  tab.press("escape")
  tab.click("Keep editing")
  expect tab.value("Translation") == "Sonnez"
  tab.click("Close")
  tab.click("Discard")
  expect tab.count(role(:dialog)) == 0 and column(tab, "French", :untranslated).has("tip.fog")
}

test "the next card to do can open by itself, and a double click doesn't review it" {
  tab = open_tab("/")
  tab.click("Edit tip.fog in French")
  tab.click("Then open the next card")
  tab.click("Save draft")
  expect tab.is_visible(role(:dialog, "heron.hello in French"))
  tab.click("Close")
  tab.click("Edit otter.found in French")
  tab.type("Translation", `Merci, {player} !`)
  tab.double_click("Mark reviewed")
  expect column(tab, "French", :drafted) == ["heron.hello", "tip.lantern"]
}

test "a lower limit sends back what's too long in every language" {
  tab = open_tab("/")
  tab.click("Edit menu.start in Ukrainian")
  tab.click("Limit and note, for every language")
  tab.type("Limit", "ten")
  tab.focus("Note")
  expect tab.texts(css("dialog .length")) == ["9/16"]
  tab.type("Limit", "")
  tab.type("Note", "A boat")
  expect tab.count(css("dialog .length")) == 0
  tab.type("Limit", "10")
  expect tab.texts(css(".note")) == ["A boat"]
  tab.click("Mark seen in game")
  expect column(tab, "Ukrainian", :seen) == ["menu.start"]
  expect column(tab, "French", :drafted).has("menu.start")
  expect column(tab, "German", :seen).has("menu.start")
}

test "someone who is typing hears that another tab has saved the same card" {
  (first, second) = (open_tab("/"), open_tab("/"))
  first.click("Edit tip.fog in French")
  first.type("Translation", "Sonne")
  translate(second, "tip.fog", "Sonnez", :drafted)
  expect first.is_visible("Another tab has saved “Sonnez”. Saving here will replace it.")
  expect first.value("Translation") == "Sonne"
}

test "a string that's renamed and reworded at once is offered its old translation" {
  tab = open_tab("/")
  update_source(tab, "crane.tip = Please keep the change.")
  tab.click("Edit crane.tip in French")
  tab.click("Use the translation of heron.thanks")
  expect tab.value("Translation") == "Gardez la monnaie."
}

test "a string that returns as a rewording has its translations back, or else suggested" {
  set_time_limit(120s)
  tab = open_tab("/")
  update_source(tab, "bye = Farewell")
  update_source(tab, "menu.quit = Leave")
  translate(tab, "menu.quit", "Partir", :drafted)

  update_source(tab, "menu.quit = Quit")
  expect column(tab, "German", :seen) == ["menu.quit"]
  expect tab.has_text(in_lane("French", ".old"), "Partir")
  tab.click("Edit menu.quit in French")
  tab.click("Use the translation of menu.quit")
  expect tab.value("Translation") == "Quitter"
}

test "a reviewed card can be sent back, and one that's emptied is untranslated" {
  tab = open_tab("/")
  tab.click("Edit hud.fare in French")
  tab.click("Back to draft")
  expect column(tab, "French", :drafted).has("hud.fare")
  translate(tab, "hud.fare", "", :drafted)
  expect column(tab, "French", :untranslated).has("hud.fare")
}

test "a broken code can be drafted, but doesn't reach the game" {
  set_time_limit(120s)
  tab = open_tab("/")
  update_source(tab, "done = %d%% done\nhi = Hi \{name}\nhalf = Half price")
  (percent, brace) = ("Stray % (write %% for a percent sign)", `Stray }`)
  for (label, text, verdict) in [
    ("done", "%d% fait", percent),
    ("hi", `Salut {name}}`, brace),
    ("half", "50 % de remise", "Passes the checks"),
  ] {
    tab.click("Edit {label} in French")
    tab.type("Translation", text)
    expect tab.texts(css(".verdict")) == [verdict]
    expect tab.is_disabled("Mark reviewed") == (label != "half")
    tab.click("Save draft")
  }

  tab.click("Move done in French to Reviewed")
  expect tab.is_visible("done can't move to Reviewed. {percent}.")
  tab.click("Review all in French")
  tab.click("Mark reviewed")
  tab.click("Problems")
  expect column(tab, "French", :drafted) == ["done", "hi"]
  expect tab.texts(css(".problem")) == [percent, brace]
  tab.click("Export French")
  tab.click("Download fr.txt")
  expect tab.downloads()[0].text() == "done = %d%% done\nhi = Hi \{name}\nhalf = 50 % de remise\n"
}

test "a note that's being typed outlasts Escape" {
  tab = open_tab("/")
  tab.click("Edit menu.quit in French")
  tab.click("Limit and note, for every language")
  tab.type("Note", "Keep it short")
  tab.press("escape")
  tab.click("Edit menu.quit in German")
  expect tab.texts(css(".note")) == ["Keep it short"]
}

test "a reload asks before it throws typing away" {
  tab = open_tab("/")
  tab.click("Edit tip.fog in French")
  tab.type("Translation", "Sonnez")
  tab.reload()
  expect tab.browser_messages() == ["Leave site?"]
}

test "a suggestion is beside the wording that it was written for, and is marked if it's old" {
  set_time_limit(120s)
  tab = open_own_board("a = Leave")
  translate(tab, "a", "Quitter", :reviewed)
  for (source, label) in [
    ("a = Delete my save\nb = Delete my save", "b"),
    ("c = Delete my save now", "c"),
  ] {
    update_source(tab, source)
    tab.click("Edit {label} in French")
    expect tab.texts(css(".suggestion > div"))
      == ["Similar to a, which used to say: Leave Old translation Quitter"]
    tab.click("Close")
  }
}

// Clicks as a mouse does, which stays where it is while the page answers the press.
fn click_in_place(tab: BrowserTab, button: Str) {
  tab.hover(button)
  tab.pointer_down()
  wait(100ms)
  tab.pointer_up()
}

test "one click saves a string's first note and its card" {
  set_time_limit(120s)
  tab = open_own_board("tip = Row")
  tab.click("Edit tip in French")
  tab.type("Translation", "Ramez")
  tab.click("Limit and note, for every language")
  tab.type("Note", "An order")
  (button, stage) = each(("Mark reviewed", Stage.reviewed), ("Save draft", Stage.drafted))
  click_in_place(tab, button)
  expect column(tab, "French", stage) == ["tip"]
  tab.click("Edit tip in French")
  expect tab.texts(css(".note")) == ["An order"]
}

test "no control moves or changes as the limit or the note is left" {
  set_time_limit(5m)
  (source, field, typed) = each(
    ("tip = Row", "Note", "An order"),
    ("# An order\ntip = Row", "Note", ""),
    ("# An order\ntip = Row", "Note", "A very long order. ".repeat(8)),
    ("#| An\n#| order\ntip = Row", "Note", "An order"),
    ("#| An\n#| order\ntip = Row", "Note", "An\norder\n\n\n\n\n"),
    ("tip = Row", "Limit", "3"),
    ("tip [9] = Row", "Limit", ""),
    ("tip [9] = Row", "Limit", "3x"),
  )
  tab = open_own_board(source)
  translate(tab, "tip", "Ramez", :reviewed)
  tab.click("Edit tip in French")
  tab.click("Limit and note, for every language")
  tab.type(field, typed)

  // These are the editor's own, and not those of the notice that says why a limit isn't valid.
  controls =
    css("dialog :is(.field, details, .frame-buttons) :is(button, summary, input, textarea)")
  before = (tab.texts(controls), tab.bounding_boxes(controls))
  tab.focus("Translation")
  expect (tab.texts(controls), tab.bounding_boxes(controls)) == before
}

test "one click raises the limit and reviews a draft that then fits" {
  set_time_limit(120s)
  tab = open_own_board("tip [3] = Row")
  tab.click("Edit tip in French")
  tab.type("Translation", "Ramez")
  tab.click("Limit and note, for every language")
  tab.type("Limit", "10")
  click_in_place(tab, "Mark reviewed")
  expect column(tab, "French", :reviewed) == ["tip"] and tab.texts(css(".length")) == ["5/10"]
}

test "a wording that's changed back has a plain draft" {
  set_time_limit(120s)
  tab = open_own_board("a = Leave")
  translate(tab, "a", "Quitter", :reviewed)
  update_source(tab, "a = Go")
  update_source(tab, "a = Leave\nb = Stay")
  expect column(tab, "French", :drafted) == ["a"] and tab.texts(css(".translation")) == ["Quitter"]
  tab.click("Edit a in French")
  expect tab.value("Translation") == "Quitter"
  for words in ["What was reworded", "Old translation"] {
    expect not tab.has_text(css("body"), words)
  }

  tab.click("Close")

  tab.click("French worksheet")
  tab.click("Download 2 lines")
  tab.click("Close")
  expect csv.rows(tab.downloads()[0].text(), ',')[1] == ["a", "Leave", "", "", "", "Quitter", ""]

  _ = return_file(tab, "b = Rester")
  review_all_french(tab)
  expect column(tab, "French", :reviewed) == ["a", "b"]
}

test "just the three closest translations are suggested, with the closest first" {
  set_time_limit(120s)
  tab = open_own_board(
    "a = Open the door\nb = Open the gate\nc = Open the door now\nd = Shut the door\ne = Open the door"
  )
  for label in ["a", "b", "c", "d"] { translate(tab, label, "Texte {label}", :drafted) }
  tab.click("Edit e in French")
  expect tab.texts(css(".suggestion > div")) == [
    "Similar to a: Open the door Texte a",
    "Similar to c: Open the door now Texte c",
    "Similar to b: Open the gate Texte b",
  ]
}

test "a limit is saved as its field reads it, and one that can't be read is explained" {
  set_time_limit(120s)
  (typed, length) = each(("1,000", "0/1000"), ("１０", "0/10"), ("3x", "0/9"))
  tab = open_own_board("tip [9] = Row")
  tab.click("Edit tip in French")
  tab.click("Limit and note, for every language")
  tab.type("Limit", typed)
  tab.focus("Translation")
  expect tab.texts(css("dialog .length")) == [length]
  expect tab.has_text(css("body"), "Limit: This isn't valid.") == (typed == "3x")
}
