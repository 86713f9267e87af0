import test_tabs { BrowserTab, css, open_tab }
import ../helpers { column, in_lane, translate, update_source }

with test_tabs

fn drag(tab: BrowserTab, from: Stage, language: Str, to: Stage) {
  card = in_lane("French", ".stage[data-stage={from.name}] li:first-child .source")
  tab.drag(card, in_lane(language, ".stage[data-stage={to.name}] .cards"))
}

test "a card's button takes it on a stage, which lasts through a reload" {
  tab = open_tab("/")
  tab.click("Move heron.thanks in German to Reviewed")
  expect column(tab, "German", :reviewed).has("heron.thanks")
  tab.click("Move heron.thanks in German to Seen in game")
  tab.reload()
  expect column(tab, "German", :seen) == ["menu.start", "menu.quit", "heron.thanks"]
  expect tab.texts(css(".ready")) == ["8 of 13 ready", "6 of 13 ready", "2 of 13 ready"]
}

test "a card that's too long is refused" {
  tab = open_tab("/")
  tab.click("Move shop.sold in German to Reviewed")
  expect tab.is_visible("shop.sold can't move to Reviewed. 6 characters too long.")
  expect column(tab, "German", :drafted).has("shop.sold") and tab.is_disabled("Undo")
}

test "a dragged card with a damaged placeholder goes back" {
  tab = open_tab("/")
  drag(tab, :drafted, "French", :reviewed)
  expect tab.is_visible(`heron.hello can't move to Reviewed. Has {joueur} in place of {player}.`)
  expect column(tab, "French", :drafted).has("heron.hello")
}

test "a dragged card lands in sight, at the top of its new column" {
  tab = open_tab("/")
  drag(tab, :reviewed, "French", :seen)
  expect column(tab, "French", :seen)[0] == "hud.fare"
}

test "a card can't be dragged into another language" {
  tab = open_tab("/")
  tab.resize(1280, 1400)
  drag(tab, :reviewed, "German", :seen)
  expect column(tab, "German", :seen) == ["menu.start", "menu.quit"]
}

test "dragging a card to Untranslated asks before it erases anything" {
  tab = open_tab("/")
  drag(tab, :reviewed, "French", :untranslated)
  tab.click("Cancel")
  expect column(tab, "French", :reviewed).has("hud.fare")
  drag(tab, :reviewed, "French", :untranslated)
  tab.click("Erase")
  expect column(tab, "French", :untranslated).has("hud.fare")
}

test "a move can be undone and redone" {
  tab = open_tab("/")
  tab.click("Move heron.thanks in German to Reviewed")
  tab.click("Undo")
  expect column(tab, "German", :drafted).has("heron.thanks") and tab.is_disabled("Undo")
  tab.click("Redo")
  expect column(tab, "German", :reviewed).has("heron.thanks")
}

test "two tabs keep each other's moves, and neither can undo the other's" {
  (first, second) = (open_tab("/"), open_tab("/"))
  first.click("Move heron.thanks in German to Reviewed")
  second.click("Move menu.quit in Ukrainian to Reviewed")
  expect first.texts(css(".ready")) == ["8 of 13 ready", "6 of 13 ready", "3 of 13 ready"]
  expect first.is_disabled("Undo")
}

test "dragging an untranslated card opens it, to be written" {
  tab = open_tab("/")
  drag(tab, :untranslated, "French", :reviewed)
  expect tab.is_focused("Translation") and column(tab, "French", :untranslated).has("otter.lost")
}

test "a double click moves only one card" {
  tab = open_tab("/")
  tab.double_click("Move hud.fare in French to Seen in game")
  expect column(tab, "French", :reviewed) == ["hud.night", "heron.thanks", "end.summary"]
}

test "Review all leaves out damaged, long and outdated drafts" {
  tab = open_tab("/")
  tab.click("Review all in French")
  expect tab.has_text(css(".toast"), "Each of these drafts has a problem")
  tab.click("Review all in German")
  expect tab.is_visible("Mark 1 draft in German as reviewed?")
  tab.click("Mark reviewed")
  expect column(tab, "German", :drafted) == ["otter.lost", "shop.sold"]
  expect tab.texts(css(".ready")) == ["8 of 13 ready", "6 of 13 ready", "2 of 13 ready"]
}

test "Review all leaves a draft that another tab rewrote while it was asking" {
  set_time_limit(120s)
  (reviewer, translator) = (open_tab("/"), open_tab("/"))
  reviewer.click("Review all in Ukrainian")
  translate(translator, "menu.quit", "Вихід", :drafted, language: "Ukrainian")
  reviewer.click("Mark reviewed")
  expect column(reviewer, "Ukrainian", :drafted) == ["menu.quit"]
}

test "once a wording is put back, its translations can be reviewed together" {
  tab = open_tab("/")
  update_source(tab, "menu.start = Sail\nmenu.quit = Leave")
  update_source(tab, "menu.start = Sail\nmenu.quit = Quit")
  tab.click("Review all in French")
  tab.click("Mark reviewed")
  expect column(tab, "French", :reviewed) == ["menu.quit"]
}
