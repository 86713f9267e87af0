import test_tabs { BrowserTab, css, open_tab, role }
import ./rules/card { Stage }

// A target for something in one language's lane.
pub fn in_lane(language: Str, selector: Str) -> Text {
  css(".lane[aria-label='{language}'] {selector}")
}

// The labels of the cards in one column.
pub fn column(tab: BrowserTab, language: Str, stage: Stage) -> List<Text> {
  tab.texts(in_lane(language, ".stage[data-stage={stage.name}] .label"))
}

pub fn update_source(tab: BrowserTab, text: Str) {
  tab.click("Paste new source")
  tab.paste("Source strings", text)
  tab.click("Update the board")
}

pub fn choose_from_menu(tab: BrowserTab, item: Str) {
  tab.click("Board menu")
  tab.click(role(:menuitem, item))
}

// Flips these switches in Placeholders, and saves.
pub fn switch_styles(tab: BrowserTab, titles: [Str]) {
  choose_from_menu(tab, "Placeholders")
  for title in titles { tab.click(title) }
  tab.click("Save")
}

// Opens the page in a browser that has saved this board.
pub fn open_board(saved: Str) -> BrowserTab {
  tab = open_tab("/")
  tab.store(:unsent, "board", saved)
  tab.reload()
  tab
}

// Opens a file in the Backup dialog. A board that has work on it then asks before it's replaced.
pub fn open_backup(tab: BrowserTab, file: [u8]) {
  tab.add_file("board.json", "application/json", file)
  choose_from_menu(tab, "Backup")
  tab.drop_files(css(".drop-zone"), ["board.json"])
}

pub const empty_board = `{"game":"Ferry","languages":[{"code":"fr","name":"French"}]}`

// Opens a board that has a French lane, and then takes this source.
pub fn open_own_board(source: Str) -> BrowserTab {
  tab = open_board(empty_board)
  update_source(tab, source)
  tab
}

// Brings a file back to the French lane, and returns what the preview said.
pub fn return_file(tab: BrowserTab, file: Str) -> List<Text> {
  tab.click("French worksheet")
  tab.paste("Returned translations", file)
  outcomes = tab.texts(css(".outcome"))
  tab.click(css("dialog .primary"))
  outcomes
}

pub fn review_all_french(tab: BrowserTab) {
  tab.click("Review all in French")
  tab.click("Mark reviewed")
}

pub fn french_export(tab: BrowserTab) -> Text {
  tab.click("Export French")
  tab.click(css("dialog .primary"))
  tab.click("Close")
  tab.downloads().last()?.text() else panic("nothing was downloaded")
}

// Types a card's translation in its editor, and takes the card to a stage.
pub fn translate(tab: BrowserTab, label: Str, text: Str, to: Stage, language: Str = "French") {
  tab.click("Edit {label} in {language}")
  tab.type("Translation", text)
  tab.click(if to == :drafted { "Save draft" } else { "Mark reviewed" })
  if to == :seen { tab.click("Move {label} in {language} to Seen in game") }
}

// Types these in the open dialog's list of languages, and leaves that field.
pub fn add_languages(tab: BrowserTab, typed: [Str]) {
  for name in typed {
    tab.type(css("#languages"), name)
    tab.press("enter")
  }

  tab.focus("Game")
}
