import ./helpers { strings }
import ./styles { first_three }

fn entries_of(text: Str) -> List<Entry> { strings(text).map(source => Entry(source)) }

fn offer(label: Str, source: Str, translation: Str) -> Offer {
  Offer { label, source, translation }
}

test "work on an old worksheet follows renames, and is flagged after rewordings" {
  var entries = entries_of("a=%s z=No c=Exit")
  offers = [
    offer("a", "%s", "s"), offer("b", "No", "Non"), offer("c", "Quit", "Quitter"),
    offer("d", "Gone", "Parti"),
  ]
  expect take_offers(edit entries, "fr", offers, first_three).outcomes
    == [:flawed, :drafted, :outdated, :unknown]
  expect entries.map(entry => entry.card("fr").text) == ["s", "Non", "Quitter"]
  expect entries[2].card("fr").earlier == Earlier { source: "Quit", translation: "Quitter" }
  expect take_offers(edit entries, "fr", offers[..3], first_three).outcomes
    == [:unchanged, :unchanged, :unchanged]
}

test "reviewed text and newer drafts are kept" {
  var entries = entries_of("a=Yes c=Exit")
  entries[0].write("fr", "Oui")
  entries[0].move("fr", :reviewed, first_three)
  entries[1].write("fr", "Sortir")
  offers = [offer("a", "Yes", "Ouais"), offer("c", "Quit", "Quitter"), offer("c", "Exit", "")]
  expect take_offers(edit entries, "fr", offers, first_three).outcomes
    == [:protected, :protected, :untranslated]
  expect entries.map(entry => entry.card("fr").text) == ["Oui", "Sortir"]
}

test "the original is a translation on a worksheet, but a fallback in a game's file" {
  var entries = entries_of("a=OK")
  offers = [Offer { label: "a", translation: "OK" }, offer("a", "OK", "OK")]
  expect take_offers(edit entries, "fr", offers, first_three).outcomes == [:untranslated, :drafted]
}

test "a row for a string that has changed doesn't land on another that had the same text" {
  (menu, armor) = (offer("menu", "Back", "Retour"), offer("armor", "Back", "Dos"))
  offers = each([menu, armor], [armor, menu])

  var reworded = entries_of("menu=Back armor=Rear")
  _ = take_offers(edit reworded, "fr", offers, first_three)
  expect reworded.map(entry => entry.card("fr").text) == ["Retour", "Dos"]
  expect reworded[1].card("fr").earlier == Earlier { source: "Back", translation: "Dos" }

  var removed = entries_of("menu=Back")
  _ = take_offers(edit removed, "fr", offers, first_three)
  expect removed[0].card("fr").text == "Retour"
}

test "a draft whose row was left blank isn't replaced by another string's row" {
  var entries = entries_of("menu=Back")
  entries[0].write("fr", "Retour")
  offers = [offer("menu", "Back", ""), offer("armor", "Back", "Dos")]
  expect take_offers(edit entries, "fr", offers, first_three).outcomes == [:untranslated, :unknown]
  expect entries[0].card("fr").text == "Retour"
}

test "a row reaches its reworded string, though a twin that wasn't on the sheet has its wording" {
  var entries = entries_of("menu=Back armor=Rear")
  entries[0].write("fr", "Retour")
  entries[0].move("fr", each(:drafted, :reviewed), first_three)
  expect take_offers(edit entries, "fr", [offer("armor", "Back", "Dos")], first_three).outcomes
    == [:outdated]
  expect entries.map(entry => entry.card("fr").text) == ["Retour", "Dos"]
}

test "rows follow numbered lines that have shifted, though some have the same text" {
  var entries = entries_of("1=New 2=Yes 3=No 4=Yes")
  offers = [offer("1", "Yes", "Oui"), offer("2", "No", "Non"), offer("3", "Yes", "Si")]
  _ = take_offers(edit entries, "fr", offers, first_three)
  expect entries.map(entry => entry.card("fr").text) == ["", "Oui", "Non", "Si"]
}

test "each row that replaces a draft it didn't show is reported, with the board's own draft" {
  var entries = entries_of("a=Yes z=No c=Quit d=Go")
  for edit entry in entries[..3] { entry.write("fr", "Mine") }
  rows = [
    Offer { ..offer("a", "Yes", "Oui"), draft: "Mine" },
    offer("a", "Yes", "Si"),
    Offer { ..offer("b", "No", "Non"), draft: "Older" },
    Offer { ..offer("b", "No", "Nan"), draft: "Mine" },
    offer("c", "Exit", "Sortir"),
    offer("d", "Go", "Va"),
    offer("d", "Go", "Allez"),
  ]
  expect take_offers(edit entries, "fr", rows, first_three).overwritten == [
    OverwrittenDraft { label: "a", draft: "Mine", row: rows[1] },
    OverwrittenDraft { label: "z", draft: "Mine", row: rows[2] },
  ]
}

test "a draft that's saved between the preview and the press isn't replaced" {
  var entries = entries_of("a=Yes")
  entries[0].write("fr", each("", "Ouais"))
  offers = [offer("a", "Yes", "Oui")]
  shown = preview(entries, "fr", offers, first_three).overwritten

  entries[0].write("fr", "Si")
  expect take_as_previewed(edit entries, "fr", offers, shown, first_three) fails DraftsChanged {}
  expect entries[0].card("fr").text == "Si"
}
