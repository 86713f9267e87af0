import test_tabs { css, open_tab }
import ../helpers { column, in_lane, update_source }

with test_tabs

test "each card is in its own language's column, and is counted there" {
  tab = open_tab("/")
  expect column(tab, "French", :untranslated) == ["otter.lost", "otter.found", "tip.fog"]
  expect column(tab, "French", :drafted) == ["heron.hello", "tip.lantern"]
  expect column(tab, "German", :reviewed) == ["menu.settings", "hud.fare", "hud.night"]
  expect column(tab, "German", :seen) == ["menu.start", "menu.quit"]
  expect tab.texts(in_lane("Ukrainian", ".count")) == ["9", "2", "2", "0"]
  expect tab.texts(css(".ready")) == ["8 of 13 ready", "5 of 13 ready", "2 of 13 ready"]
}

test "cards show their problems and their old translations" {
  tab = open_tab("/")
  expect tab.texts(css(".problem"))
    == [`Has {joueur} in place of {player}`, `Missing {place}`, "6 characters too long"]
  expect tab.texts(css(".length.over")) == ["18/12"]
  expect tab.texts(in_lane("French", ".old .game-text"))
    == [`Maintenez {button} pour allumer la lanterne.`]
}

test "the progress bar gives each stage its share" {
  tab = open_tab("/")
  whole = tab.bounding_box(in_lane("German", ".progress")).width
  parts = tab.bounding_boxes(in_lane("German", ".progress span"))
  expect parts.map(part => (part.width / whole * 13.0).round()) == [2.0, 3.0, 3.0, 5.0]
}

test "a large game's cards are all counted, and drawn a batch at a time" {
  set_time_limit(120s)
  tab = open_tab("/")
  update_source(tab, List.filled_by(2000, i => "line{i} = Line {i}").join("\n"))
  tab.type("Lanes", "French")
  expect tab.texts(css(".count")) == ["2000", "0", "0", "0"]
  tab.click("Show more (1980 hidden)")
  expect column(tab, "French", :untranslated) == List.filled_by(40, i => "line{i}")
}
