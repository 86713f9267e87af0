import ./helpers { strings }

fn entries_of(text: Str) -> List<Entry> { strings(text).map(source => Entry(source)) }

fn offer(label: Str, source: Str, translation: Str) -> Offer {
  Offer { label, source, translation }
}

test "work on an old worksheet follows renames, and is flagged after rewordings" {
  var entries = entries_of("a=%s z=No c=Exit")
  offers = [
    offer("a", "%s", "s"), offer("b", "No", "Non"), offer("c", "Quit", "Quitter"),
    offer("d", "Gone", "Parti"),
  ]
  expect take_offers(edit entries, "fr", offers) == [:flawed, :drafted, :outdated, :unknown]
  expect entries.map(entry => entry.card("fr").text) == ["s", "Non", "Quitter"]
  expect entries[2].card("fr").earlier == Earlier { source: "Quit", translation: "Quitter" }
  expect take_offers(edit entries, "fr", offers[..3]) == [:unchanged, :unchanged, :unchanged]
}

test "reviewed text and newer drafts are kept" {
  var entries = entries_of("a=Yes c=Exit")
  entries[0].write("fr", "Oui")
  entries[0].move("fr", :reviewed)
  entries[1].write("fr", "Sortir")
  offers = [offer("a", "Yes", "Ouais"), offer("c", "Quit", "Quitter"), offer("c", "Exit", "")]
  expect take_offers(edit entries, "fr", offers) == [:protected, :protected, :untranslated]
  expect entries.map(entry => entry.card("fr").text) == ["Oui", "Sortir"]
}

test "the original is a translation on a worksheet, but a fallback in a game's file" {
  var entries = entries_of("a=OK")
  offers = [Offer { label: "a", translation: "OK" }, offer("a", "OK", "OK")]
  expect take_offers(edit entries, "fr", offers) == [:untranslated, :drafted]
}
