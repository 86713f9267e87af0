import ./styles { first_three }

fn replace_in(card: Card, find: Str, put_in: Str, source: Source) -> Card {
  card.replaced(Replacement { find, put_in }, source, first_three)
}

const plain = Source { label: "a", text: "Words" }

fn replaced_draft(text: Str, find: Str, put_in: Str) -> Text {
  replace_in(Card { stage: :drafted, text }, find, put_in, plain).text
}

test replaced_draft {
  "Batelier ! Les bateliers, batelier", "batelier", "passeur" => "Batelier ! Les passeurs, passeur"
  "Euh.... non.", "...", "…"      => "Euh…. non."
  "De l'or", "or", "or pur"       => "De l'or pur"
  "Merci !", " !", "!"            => "Merci!"
  "Il est très tard", "très ", "" => "Il est tard"
  "Il est tard", " ", "_"         => "Il_est_tard"
  "Il est tard", "", "_"          => "Il est tard"
  "aabb", "ab", ""                => "ab"
  "a.c abc", "a.c", "$& $1"       => "$& $1 abc"
}

test "a replacement keeps a card's stage while its text passes the checks" {
  stage = each(Stage.drafted, Stage.reviewed, Stage.seen)
  source = Source { label: "a", text: "Pay %d", limit: 9 }
  expect replace_in(Card { stage, text: "Payer %d" }, "Payer", "Régler", source)
    == Card { stage, text: "Régler %d" }
}

test "a replacement that gives a card a problem is made, and leaves it in Drafted" {
  stage = each(Stage.drafted, Stage.reviewed, Stage.seen)
  (find, put_in, text) = each(
    ("d", "s", "Payer %s"),
    (" %d", "", "Payer"),
    ("Payer", "Réglons", "Réglons %d"),
    ("Payer", "5 % :", "5 % : %d"),
  )
  source = Source { label: "a", text: "Pay %d", limit: 9 }
  expect replace_in(Card { stage, text: "Payer %d" }, find, put_in, source)
    == Card { stage: :drafted, text }
}

test "a replacement that leaves a card blank makes it untranslated" {
  stage = each(Stage.drafted, Stage.reviewed, Stage.seen)
  expect replace_in(Card { stage, text: each("Oui", "Oui Oui") }, "Oui", "", plain) == Card {}
}

const first = Earlier { source: "Ferryman", translation: "Le batelier" }

test "an old translation is still the old one after a replacement" {
  card = Card { stage: :drafted, text: "Le batelier", earlier: first }
  expect replace_in(card, "batelier", "passeur", plain) == Card {
    stage: :drafted,
    text: "Le passeur",
    earlier: Earlier { source: "Ferryman", translation: "Le passeur" },
  }

  expect replace_in(card, "Le batelier", "", plain) == Card { earlier: first }
}

test "an old translation that's only beside a card is left alone" {
  draft = Card { stage: :drafted, text: "Un batelier", earlier: first }
  expect replace_in(draft, "batelier", "passeur", plain) == Card { ..draft, text: "Un passeur" }
  expect replace_in(Card { earlier: first }, "batelier", "passeur", plain)
    == Card { earlier: first }
}
