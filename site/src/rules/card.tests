import ./styles { first_three }

fn swap_in(card: Card, find: Str, replacement: Str, source: Source) -> Card {
  card.swapped(Swap { find, replacement }, source, first_three)
}

const plain = Source { label: "a", text: "Words" }

fn swapped_draft(text: Str, find: Str, replacement: Str) -> Text {
  swap_in(Card { stage: :drafted, text }, find, replacement, plain).text
}

test swapped_draft {
  "Batelier ! Les bateliers, batelier", "batelier", "passeur" => "Batelier ! Les passeurs, passeur"
  "Euh.... non.", "...", "…"      => "Euh…. non."
  "De l'or", "or", "or pur"       => "De l'or pur"
  "Merci !", " !", "!"            => "Merci!"
  "Il est très tard", "très ", "" => "Il est tard"
  "Il est tard", " ", "_"         => "Il_est_tard"
  "Il est tard", "", "_"          => "Il est tard"
  "aabb", "ab", ""                => "ab"
  "a.c abc", "a.c", "$& $1"       => "$& $1 abc"
}

test "a swap keeps a card's stage while its text passes the checks" {
  stage = each(Stage.drafted, Stage.reviewed, Stage.seen)
  source = Source { label: "a", text: "Pay %d", limit: 9 }
  expect swap_in(Card { stage, text: "Payer %d" }, "Payer", "Régler", source)
    == Card { stage, text: "Régler %d" }
}

test "a swap that gives a card a problem is made, and leaves it in Drafted" {
  stage = each(Stage.drafted, Stage.reviewed, Stage.seen)
  (find, replacement, text) = each(
    ("d", "s", "Payer %s"),
    (" %d", "", "Payer"),
    ("Payer", "Réglons", "Réglons %d"),
    ("Payer", "5 % :", "5 % : %d"),
  )
  source = Source { label: "a", text: "Pay %d", limit: 9 }
  expect swap_in(Card { stage, text: "Payer %d" }, find, replacement, source)
    == Card { stage: :drafted, text }
}

test "a swap that leaves a card blank makes it untranslated" {
  stage = each(Stage.drafted, Stage.reviewed, Stage.seen)
  expect swap_in(Card { stage, text: each("Oui", "Oui Oui") }, "Oui", "", plain) == Card {}
}

const first = Earlier { source: "Ferryman", translation: "Le batelier" }

test "an old translation is still the old one after a swap" {
  card = Card { stage: :drafted, text: "Le batelier", earlier: first }
  expect swap_in(card, "batelier", "passeur", plain) == Card {
    stage: :drafted,
    text: "Le passeur",
    earlier: Earlier { source: "Ferryman", translation: "Le passeur" },
  }

  expect swap_in(card, "Le batelier", "", plain) == Card { earlier: first }
}

test "an old translation that's only beside a card is left alone" {
  draft = Card { stage: :drafted, text: "Un batelier", earlier: first }
  expect swap_in(draft, "batelier", "passeur", plain) == Card { ..draft, text: "Un passeur" }
  expect swap_in(Card { earlier: first }, "batelier", "passeur", plain) == Card { earlier: first }
}
