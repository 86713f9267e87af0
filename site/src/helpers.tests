import test_tabs { BrowserTab, css, role }
import ./rules/card { Stage }

// A target for something in one language's lane.
pub fn in_lane(language: Str, selector: Str) -> Text {
  css(".lane[aria-label='{language}'] {selector}")
}

// The labels of the cards in one column.
pub fn column(tab: BrowserTab, language: Str, stage: Stage) -> List<Text> {
  tab.texts(in_lane(language, ".stage[data-stage={stage.name}] .label"))
}

pub fn update_source(tab: BrowserTab, text: Str) {
  tab.click("Paste new source")
  tab.paste("Source strings", text)
  tab.click("Update the board")
}

pub fn choose_from_menu(tab: BrowserTab, item: Str) {
  tab.click("Board menu")
  tab.click(role(:menuitem, item))
}

// Flips these switches in Placeholders, and saves.
pub fn switch_styles(tab: BrowserTab, titles: [Str]) {
  choose_from_menu(tab, "Placeholders")
  for title in titles { tab.click(title) }
  tab.click("Save")
}
