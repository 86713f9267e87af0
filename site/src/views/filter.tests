import test_tabs { css, open_tab }
import ../helpers { in_lane }

with test_tabs

test "the changed cards have badges, and can be shown alone" {
  tab = open_tab("/")
  tab.click("Just changed")
  expect tab.texts(in_lane("French", ".label"))
    == ["otter.lost", "otter.found", "tip.fog", "tip.lantern", "menu.settings"]
  expect tab.texts(in_lane("French", ".kind"))
    == ["Reworded", "Added", "Added", "Reworded", "Renamed"]
  expect tab.texts(in_lane("French", ".ready")) == ["8 of 13 ready"]
}

test "problems can be shown alone, in one lane or all" {
  tab = open_tab("/")
  tab.click("Problems")
  expect tab.texts(css(".label")) == ["heron.hello", "otter.lost", "shop.sold"]
  expect tab.is_visible("No Ukrainian cards match.")
  tab.type("Lanes", "German")
  expect tab.texts(css(".lane h2, .label")) == ["German", "otter.lost", "shop.sold"]
}

test "a search reads labels, sources and translations" {
  tab = open_tab("/")
  tab.type("Search the cards", "epuise")
  expect tab.texts(css(".label")) == ["shop.sold"]
  for words in ["sold OUT", "shop."] {
    tab.type("Search the cards", words)
    expect tab.texts(css(".label")) == ["shop.sold", "shop.sold", "shop.sold"]
  }
}
