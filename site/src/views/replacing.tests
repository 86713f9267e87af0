import test_tabs { BrowserTab, css, open_tab }
import ../helpers { column, in_lane, translate, update_source }
import ../rules/card { Stage }

with test_tabs

const ferry_file = """
  a = The ferryman waits
  b = Pay the ferryman
  c = Thanks, ferryman
  d = Row faster
  e = The ferryman sleeps
  """

fn open_ferry_board() -> BrowserTab {
  tab = open_tab("/")
  update_source(tab, ferry_file)
  translate(tab, "a", "Le batelier attend", :seen)
  translate(tab, "b", "Payer le batelier", :reviewed)
  translate(tab, "d", "Rame plus vite", :reviewed)
  translate(tab, "c", "Merci, batelier", :drafted)
  tab
}

fn fill_in(tab: BrowserTab, find: Str, replacement: Str) {
  tab.type("Find", find)
  tab.type("Replace with", replacement)
}

fn start_replacing(tab: BrowserTab, find: Str, replacement: Str) {
  tab.click("Replace in French")
  fill_in(tab, find, replacement)
}

// Each listed card's label, and its text before and after.
fn preview(tab: BrowserTab) -> List<Text> {
  tab.texts(css("dialog td :is(.label, .game-text)")).chunks(3).map(row => row.join(" | "))
}

fn summary(tab: BrowserTab) -> List<Text> { tab.texts(css("dialog > [role=status]")) }

fn warnings(tab: BrowserTab) -> List<Text> {
  tab.texts(css("dialog :is(.problem, .result small, .setback)"))
}

// The labels in each French column.
fn columns(tab: BrowserTab) -> List<Text> {
  Stage.all.map(stage => column(tab, "French", stage).join(" "))
}

fn translations(tab: BrowserTab) -> List<Text> { tab.texts(in_lane("French", ".translation")) }

const with_batelier: List<Text> = [
  "Merci, batelier", "Payer le batelier", "Rame plus vite", "Le batelier attend",
]

const with_passeur: List<Text> = [
  "Merci, passeur", "Payer le passeur", "Rame plus vite", "Le passeur attend",
]

test "a word is replaced as the preview showed, and each card stays in its column" {
  set_time_limit(120s)
  tab = open_ferry_board()
  start_replacing(tab, "batelier", "passeur")
  expect preview(tab) == [
    "a | Le batelier attend | Le passeur attend",
    "b | Payer le batelier | Payer le passeur",
    "c | Merci, batelier | Merci, passeur",
  ]
  expect summary(tab) == ["3 cards would change."] and translations(tab) == with_batelier
  expect warnings(tab).is_empty()
  tab.click("Replace in 3 cards")
  expect columns(tab) == ["e", "c", "b d", "a"] and translations(tab) == with_passeur

  tab.click("Export French")
  tab.click("Download fr.txt")
  expect tab.downloads()[0].text().lines() == [
    "a = Le passeur attend",
    "b = Payer le passeur",
    "c = Thanks, ferryman",
    "d = Rame plus vite",
    "e = The ferryman sleeps",
  ]
}

test "a replacement is one step for Undo, is saved, and doesn't change what typing costs" {
  set_time_limit(120s)
  tab = open_ferry_board()
  start_replacing(tab, "batelier", "passeur")
  tab.click("Replace in 3 cards")
  tab.click("Undo")
  expect columns(tab) == ["e", "c", "b d", "a"] and translations(tab) == with_batelier
  tab.click("Redo")
  expect translations(tab) == with_passeur
  tab.reload()
  expect columns(tab) == ["e", "c", "b d", "a"] and translations(tab) == with_passeur

  translate(tab, "a", "Le passeur patiente", :drafted)
  expect columns(tab) == ["e", "a c", "b d", ""]
}

test "the fields are taken exactly, spaces and all" {
  set_time_limit(120s)
  tab = open_tab("/")
  update_source(tab, "a = Words")
  for (draft, find, replacement, wanted) in [
    (
      "Batelier ! Les bateliers, batelier",
      "batelier",
      "passeur",
      "Batelier ! Les passeurs, passeur",
    ),
    ("Euh.... non.", "...", "…", "Euh…. non."),
    ("De l'or", "or", "or pur", "De l'or pur"),
    ("Merci !", " !", "!", "Merci!"),
    ("Il est très tard", "très ", "", "Il est tard"),
    ("Il est tard", " ", "  ", "Il  est  tard"),
  ] {
    translate(tab, "a", draft, :drafted)
    start_replacing(tab, find, replacement)
    tab.click("Replace in 1 card")
    tab.click("Edit a in French")
    expect tab.value("Translation") == wanted
    tab.click("Close")
  }
}

test "replacing ignores the search, and leaves the source and other lanes" {
  set_time_limit(120s)
  tab = open_tab("/")
  update_source(tab, "g = Ask Milo\nh = Milo waves")
  translate(tab, "g", "Demande à Milo", :reviewed)
  translate(tab, "g", "Frag Milo", :reviewed, language: "German")
  tab.type("Search the cards", "waves")
  start_replacing(tab, "Milo", "Émile")
  tab.click("Replace in 1 card")
  tab.type("Search the cards", "")
  expect columns(tab) == ["h", "", "g", ""] and column(tab, "German", :reviewed) == ["g"]
  expect tab.texts(css(".translation")) == ["Demande à Émile", "Frag Milo"]
  expect tab.texts(in_lane("French", ".source")) == ["Milo waves", "Ask Milo"]
}

test "the button is disabled while nothing would change" {
  set_time_limit(120s)
  tab = open_ferry_board()
  start_replacing(tab, "", "passeur")
  expect tab.is_disabled("Replace in 0 cards") and preview(tab).is_empty()
  expect summary(tab)
    == ["Type the text to find. It matches exactly, with its letter case and its spaces."]
  for (find, replacement) in [("ferryman", "passeur"), ("batelier", "batelier")] {
    fill_in(tab, find, replacement)
    expect tab.is_disabled("Replace in 0 cards") and preview(tab).is_empty()
    expect summary(tab) == ["Nothing would change."]
  }
}

test "a removed string returns with the word that it had" {
  set_time_limit(120s)
  tab = open_ferry_board()
  update_source(tab, ferry_file.replace("b = Pay the ferryman\n", ""))
  start_replacing(tab, "batelier", "passeur")
  tab.click("Replace in 2 cards")
  update_source(tab, ferry_file)
  expect columns(tab) == ["e", "c", "b d", "a"]
  expect translations(tab)
    == ["Merci, passeur", "Payer le batelier", "Rame plus vite", "Le passeur attend"]
}

test "the preview follows another tab" {
  set_time_limit(120s)
  tab = open_ferry_board()
  start_replacing(tab, "batelier", "passeur")
  expect tab.texts(css("dialog td .label")) == ["a", "b", "c"]
  other = open_tab("/")
  translate(other, "c", "Merci, mon ami", :drafted)
  translate(other, "e", "Le batelier dort", :drafted)
  expect tab.texts(css("dialog td .label")) == ["a", "b", "e"]
  tab.click("Replace in 3 cards")
  expect translations(tab) == [
    "Merci, mon ami", "Le passeur dort", "Payer le passeur", "Rame plus vite", "Le passeur attend",
  ]
}

test "forty cards are all listed, a page at a time, and all replaced" {
  set_time_limit(120s)
  numbers = List.filled_by(40, i => i)
  tab = open_tab("/")
  update_source(tab, numbers.map(i => "k{i} = Line {i}").join("\n"))
  tab.click("French worksheet")
  tab.paste("Returned translations", numbers.map(i => "k{i} = batelier {i}").join("\n"))
  tab.click("Add 40 drafts")
  start_replacing(tab, "batelier", "passeur")
  first_page = preview(tab)
  tab.click("Next page")
  expect first_page + preview(tab) == numbers.map(i => "k{i} | batelier {i} | passeur {i}")

  // A shorter list isn't left on a page that it doesn't have.
  tab.type("Find", "batelier 39")
  expect preview(tab) == ["k39 | batelier 39 | passeur"]
  tab.type("Find", "batelier")
  tab.click("Replace in 40 cards")
  tab.click(in_lane("French", ".stage > button.ghost"))
  expect translations(tab) == numbers.map(i => "passeur {i}")
}

test "the preview says which cards would lose their stage, and why" {
  set_time_limit(120s)
  tab = open_tab("/")
  update_source(tab, "a = Hi \{nom}\nb [7] = The name\nc = A name\nd = Bye \{nom}")
  translate(tab, "a", `Salut {nom}`, :seen)
  translate(tab, "b", "Le nom", :reviewed)
  translate(tab, "d", `Adieu {nom}`, :drafted)
  translate(tab, "c", "Un nom", :reviewed)
  start_replacing(tab, "nom", "titre")
  expect warnings(tab) == [
    `Has {titre} in place of {nom}`,
    "Goes from Seen in game back to Drafted",
    "1 character too long",
    "Goes from Reviewed back to Drafted",
    `Has {titre} in place of {nom}`,
    "2 cards would go back to Drafted.",
  ]
  tab.click("Replace in 4 cards")
  expect columns(tab) == ["", "a b d", "c", ""]
  expect translations(tab) == [`Salut {titre}`, "Le titre", `Adieu {titre}`, "Un titre"]

  start_replacing(tab, "Un titre", "")
  expect warnings(tab) == [
    "No text is left",
    "Goes from Reviewed back to Untranslated",
    "1 card would go back to Untranslated.",
  ]
  tab.click("Replace in 1 card")
  expect columns(tab) == ["c", "a b d", "", ""]
}

test "a reworded card still shows its translation as the old one" {
  set_time_limit(120s)
  tab = open_tab("/")
  start_replacing(tab, "lanterne", "lampe")
  tab.click("Replace in 1 card")
  expect tab.texts(in_lane("French", ".old .game-text"))
    == [`Maintenez {button} pour allumer la lampe.`]
}
