import csv
import test_tabs { BrowserTab, css, open_tab }
import ../helpers {
  column, french_export, in_lane, open_board, open_own_board, return_file, review_all_french,
  translate, update_source,
}
import ../sample/sample { version_3 }

with test_tabs

test "a worksheet goes out, and comes back after an update" {
  tab = open_tab("/")
  tab.click("Ukrainian worksheet")
  tab.click("Download 11 lines")
  tab.click("Close")
  sent = tab.downloads()[0].text()
  expect sent.lines().size == 12
  filled = sent
    .replace(",Quit,,", ",Quit,Вихід,")
    .replace("coins,,", "coins,Плата,")
    .replace(`more?",,`, `more?",Вітаю,`)
    .replace("change.,,", "change.,Без решти,")
    .replace("Sold out,,", "Sold out,Продано,")

  update_source(tab, version_3)
  tab.click("Ukrainian worksheet")
  tab.paste("Returned translations", filled)
  expect tab.texts(css(".outcome")) == [
    "1 to be drafted: shop.sold",
    "1 to be drafted, with a placeholder or length to mend: hud.fare",
    "2 to be drafted, though written for an earlier wording: menu.quit, heron.hello",
    "6 skipped, as blank or still the original: hud.night, otter.lost, otter.found, tip.lantern, tip.fog, end.summary",
    "1 skipped, as not on the board: heron.thanks",
  ]
  tab.click("Add 4 drafts")
  expect column(tab, "Ukrainian", :drafted)
    == ["menu.quit", "hud.fare", "hud.night", "heron.hello", "shop.sold"]
}

test "a returned file can't replace reviewed text" {
  tab = open_tab("/")
  tab.click("French worksheet")
  tab.paste("Returned translations", "menu.quit = Sortir")
  expect tab.texts(css(".outcome")) == ["1 skipped, to keep reviewed or newer text: menu.quit"]
  expect tab.is_disabled("Add 0 drafts")
}

test "each lane takes its own column of a sheet, or else refuses it" {
  set_time_limit(120s)
  tab = open_tab("/")
  update_source(tab, "leave = Leave\ngreet = Hello")
  (coded, plain) =
    ("Key,Id,English(en),French(fr)\nleave,1001,Leave,Quitter", "keys,de,es\ngreet,Hallo,Hola")

  tab.click("French worksheet")
  tab.paste("Returned translations", plain)
  expect tab.is_visible(
    "Line 1: It isn't clear which column to read. Head the right one “translation”."
  )
  expect tab.is_disabled("Add 0 drafts")
  tab.click("Close")
  tab.click("Discard")

  for (language, sheet) in [("French", coded), ("German", plain)] {
    tab.click("{language} worksheet")
    tab.paste("Returned translations", sheet)
    tab.click("Add 1 draft")
  }

  expect tab.texts(css(".translation")) == ["Quitter", "Hallo"]
}

test "an old sheet doesn't erase a reworded string's old translation" {
  tab = open_tab("/")
  update_source(tab, "menu.quit = Save and quit")
  tab.click("French worksheet")
  tab.paste("Returned translations", "label,source,translation\nmenu.quit,Quit,Sortir")
  expect tab.texts(css(".outcome")) == ["1 skipped, to keep reviewed or newer text: menu.quit"]
}

test "a pasted row is for today's wording, whatever pasting did to its line ends" {
  set_time_limit(120s)
  tab = open_tab("/")
  update_source(tab, "sign = Keep" + each(`\r\n`, `\r`, `\n`) + "out")
  tab.click("French worksheet")
  tab.click("Download 1 line")
  tab.paste("Returned translations", tab.downloads()[0].text().replace(`out",`, `out",Interdit`))
  expect tab.texts(css(".outcome")) == ["1 to be drafted: sign"]
}

test "a game's old sheet doesn't pass for today's" {
  set_time_limit(120s)
  tab = open_tab("/")
  update_source(tab, "quit = Save and quit\nhi = Hello there\ngo = Go")
  tab.click("French worksheet")
  tab.paste(
    "Returned translations",
    each(
      "Key,Id,English(en),French(fr)\nquit,1,Quit,Quitter\nhi,2,Hello,Hello\ngo,3,Go,Partir",
      "keys,en,fr\nquit,Quit,Quitter\nhi,Hello,Hello\ngo,Go,Partir",
    ),
  )
  expect tab.texts(css(".outcome")) == [
    "1 to be drafted: go",
    "1 to be drafted, though written for an earlier wording: quit",
    "1 skipped, as blank or still the original: hi",
  ]
  tab.click("Add 2 drafts")
  tab.click("Review all in French")
  tab.click("Mark reviewed")
  expect column(tab, "French", :reviewed) == ["go"]
  expect column(tab, "French", :drafted) == ["quit"]
}

// Each replaced draft's label, text and replacement.
fn replaced_by(tab: BrowserTab, file: Str) -> List<Text> {
  tab.type("Returned translations", file)
  tab.texts(css("dialog td :is(.label, .game-text)"))
}

const headings = "label,source,translation,draft so far\n"

test "the preview shows a draft that a row would replace without having seen it" {
  set_time_limit(120s)
  tab = open_tab("/")
  update_source(tab, "quit = Quit\ngo = Go")
  translate(tab, "quit", "Quitter le jeu", :drafted)
  tab.click("French worksheet")
  for file in ["{headings}quit,Quit,Sortir,Quitter le jeu", "go = Partir"] {
    expect replaced_by(tab, file).is_empty() and tab.count(css("dialog .alert")) == 0
    expect not tab.is_disabled("Add 1 draft")
  }

  for file in ["quit = Sortir", "{headings}quit,Quit,Sortir,"] {
    expect replaced_by(tab, file) == ["quit", "Quitter le jeu", "Sortir"]
    expect tab.texts(css("dialog .alert"))
      == ["This replaces 1 draft that the translator may not have seen."]
  }

  tab.click("Add 1 draft")
  expect tab.texts(in_lane("French", ".translation")) == ["Sortir"]
}

test "each of ten replaced drafts can be read" {
  set_time_limit(120s)
  numbers = List.filled_by(10, i => i)
  tab = open_tab("/")
  update_source(tab, numbers.map(i => "k{i} = Line {i}").join("\n"))
  tab.click("French worksheet")
  tab.paste("Returned translations", numbers.map(i => "k{i} = Mine {i}").join("\n"))
  tab.click("Add 10 drafts")
  tab.click("French worksheet")
  expect replaced_by(tab, numbers.map(i => "k{i} = Theirs {i}").join("\n"))
    == numbers.flat_map(i => ["k{i}", "Mine {i}", "Theirs {i}"])
}

test "the preview shows a draft that another tab saves while it's open" {
  set_time_limit(120s)
  (developer, translator) = (open_tab("/"), open_tab("/"))
  developer.click("French worksheet")
  expect replaced_by(developer, "tip.fog = Sonnez").is_empty()
  translate(translator, "tip.fog", "La cloche", :drafted)
  expect developer.texts(css("dialog td .game-text")) == ["La cloche", "Sonnez"]
  developer.click("Add 1 draft")
  expect translator.texts(css(".translation")).has("Sonnez")
}

test "replaced drafts that don't fit on one page are on the next" {
  set_time_limit(120s)
  numbers = List.filled_by(27, i => i)
  tab = open_tab("/")
  update_source(tab, numbers.map(i => "k{i} = Line {i}").join("\n"))
  tab.click("French worksheet")
  tab.paste("Returned translations", numbers.map(i => "k{i} = Mine {i}").join("\n"))
  tab.click("Add 27 drafts")
  tab.click("French worksheet")
  tab.paste("Returned translations", numbers.map(i => "k{i} = Theirs {i}").join("\n"))
  first_page = tab.texts(css("dialog td .label"))
  tab.click("Next page")
  expect first_page + tab.texts(css("dialog td .label")) == numbers.map(i => "k{i}")
}

test "the game's own sheet keeps its apostrophes" {
  set_time_limit(120s)
  tab = open_own_board("keys,en\nzoom,'+' to zoom\nradio,'80s hits")
  sheet = each(
    "keys,en,fr\nzoom,'+' to zoom,'+' pour zoomer\nradio,'80s hits,'80s : les tubes",
    "keys,fr\nzoom,'+' pour zoomer\nradio,'80s : les tubes",
  )
  expect return_file(tab, sheet) == ["2 to be drafted: zoom, radio"]
  expect tab.count(css(".old")) == 0
  review_all_french(tab)
  expect french_export(tab) == "label,text\r\nzoom,'+' pour zoomer\r\nradio,'80s : les tubes\r\n"
}

test "a worksheet's translations lose only a copy of its own apostrophe" {
  set_time_limit(120s)
  tab = open_own_board("hp = -5 HP\nradio = '80s hits\nsigns = Keys")
  tab.click("French worksheet")
  tab.click("Download 3 lines")
  tab.click("Close")
  expect csv.rows(tab.downloads()[0].text(), ',').map(row => row[1])
    == ["source", "'-5 HP", "''80s hits", "Keys"]

  // Some spreadsheets hide the apostrophe that begins a cell.
  mark = each("'", "")
  rows = [
    "hp,{mark}-5 HP,{mark}-5 PV",
    "radio,{mark}'80s hits,'80s : les tubes",
    `signs,Keys,"Touches : '-','+','='"`,
  ]
  expect return_file(tab, headings + rows.join("\n")) == ["3 to be drafted: hp, radio, signs"]
  expect tab.texts(css(".translation")) == ["-5 PV", "'80s : les tubes", "Touches : '-','+','='"]
}

test "a sheet that has only another language, or only ids, is refused" {
  set_time_limit(120s)
  lanes = `[{"code":"fr","name":"French"},{"code":"id","name":"Indonesian"}]`
  tab = open_board("\{\"game\":\"Ferry\",\"languages\":{lanes}}")
  update_source(tab, "a = Leave")

  tab.click("French worksheet")
  for heading in ["keys,de", "key,German", "key,en"] {
    tab.type("Returned translations", "{heading}\na,Verlassen")
    expect tab.is_disabled("Add 0 drafts")
    expect tab.has_text(css("dialog .alert"), "Head the right one “translation”.")
  }

  for heading in ["keys,fr", "key,text", "key,traduction"] {
    tab.type("Returned translations", "{heading}\na,Quitter")
    expect tab.texts(css(".outcome")) == ["1 to be drafted: a"]
  }

  tab.click("Add 1 draft")
  tab.click("Indonesian worksheet")
  tab.type("Returned translations", "Key,Id,English\na,1042,Leave")
  expect tab.has_text(css("dialog .alert"), "Head the right one “translation”.")
  tab.type("Returned translations", "keys,en,id\na,Leave,Keluar")
  tab.click("Add 1 draft")
  expect tab.texts(css(".translation")) == ["Quitter", "Keluar"]
}

test "the preview names six rows of an outcome, and counts them all" {
  set_time_limit(120s)
  labels = ["a", "b", "c", "d", "e", "f", "g"]
  tab = open_own_board(labels.map(label => "{label} = Line {label}").join("\n"))
  tab.click("French worksheet")
  tab.paste("Returned translations", labels.map(label => "{label} = Ligne {label}").join("\n"))
  expect tab.texts(css(".outcome")) == ["7 to be drafted: a, b, c, d, e, f, …"]
  expect tab.texts(css("dialog .primary")) == ["Add 7 drafts"]
}
