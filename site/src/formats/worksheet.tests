import ../rules/source { Source }
import ../rules/update { updated }
import ../sample/sample { sample_board }

const french = Language { code: "fr", name: "French" }

test "a worksheet has only what's left to do" {
  rows = csv.rows(write(sample_board(), "fr"), ',')
  expect rows.map(row => row[0])
    == ["label", "heron.hello", "otter.lost", "otter.found", "tip.lantern", "tip.fog"]
  expect rows[4][5..]
    == [`Maintenez {button} pour allumer la lanterne.`, `Hold {button} to light the lantern.`]
  expect rows[5] == ["tip.fog", "Ring the bell in thick fog.", "", "36", "", "", ""]
}

test "a source that looks like a formula comes back as it went" {
  text = each("=1+1", "+5 health", "-Hi, @you", "'Tis", "'=x", "007", "One\n\"two\"")
  worksheet = write(updated(Board {}, [Source { label: "a", text }]), "fr")
  expect not worksheet.contains(",=")
  expect read(worksheet, french) == [Offer { label: "a", source: text, translation: "" }]
}

test "a game's own translated file can be read too" {
  file = each(
    "a = Oui\nb = Non",
    `{"a": "Oui", "b": "Non"}`,
    "keys,en,de,fr\na,Yes,Ja,Oui\nb,No,Nein,Non",
  )
  expect read(file, french)
    == [Offer { label: "a", translation: "Oui" }, Offer { label: "b", translation: "Non" }]
}

expect read("Key,Id,English(en),French(fr)\nmenu.quit,1001,Quit,Quitter", french)
  == [Offer { label: "menu.quit", translation: "Quitter" }]
