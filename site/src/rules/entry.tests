import ./card { Earlier }

const greeting = Source { label: "hello", text: `Hi {name}`, limit: 15 }

fn reviewed() -> Entry {
  var entry = Entry(greeting)
  entry.write("fr", `Salut {name}`)
  entry.move("fr", :reviewed)
  entry
}

test "a card is written, reviewed and seen in that order" {
  var entry = Entry(greeting)
  expect entry.move("fr", :drafted) fails :has_problems([:blank])
  entry.write("fr", `Salut {name}`)
  expect entry.exported("fr") == `Hi {name}`
  expect entry.move("fr", :seen) fails :not_reviewed
  entry.move("fr", :reviewed)
  entry.move("fr", :seen)
  expect entry.exported("fr") == `Salut {name}` and entry.exported("de") == `Hi {name}`
}

test "a damaged or long draft can't be reviewed" {
  var entry = Entry(greeting)
  entry.write("fr", each("Salut", `Salut {nom}`, `{name} {name}`, `Bien le bonjour {name}`))
  expect entry.move("fr", :reviewed) fails :has_problems(_)
  expect entry.card("fr").stage == :drafted
}

test "an edit undoes a review, unless nothing changed" {
  var entry = reviewed()
  entry.write("fr", `Salut {name}`)
  expect entry.card("fr").stage == :reviewed
  entry.write("fr", `Coucou {name}`)
  expect entry.card("fr").stage == :drafted
  entry.write("fr", " ")
  expect entry.card("fr") == Card {}
}

test "a lower limit sends back only what no longer fits" {
  expect reviewed().carried(Source { ..greeting, limit: 12 }).card("fr").stage == :reviewed
  expect reviewed().carried(Source { ..greeting, limit: 11 }).card("fr").stage == :drafted
}

test "the old translation stays beside the wording it was for, until the next review" {
  var entry = reviewed()
    .carried(Source { ..greeting, text: `Hey {name}` })
    .carried(Source { ..greeting, text: `Bye {name}` })
  expect entry.card("fr").stage == :drafted and entry.card("fr").is_outdated()
  entry.write("fr", `Adieu {name}`)
  expect not entry.card("fr").is_outdated()
  expect entry.card("fr").earlier == Earlier { source: `Hi {name}`, translation: `Salut {name}` }
  entry.move("fr", :reviewed)
  expect entry.card("fr").earlier is none
}
