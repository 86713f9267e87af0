import ./card { Earlier }

const greeting = Source { label: "hello", text: `Hi {name}`, limit: 15 }

fn reviewed() -> Entry {
  var entry = Entry(greeting)
  entry.write("fr", `Salut {name}`)
  entry.move("fr", :reviewed, first_three)
  entry
}

test "a card is written, reviewed and seen in that order" {
  var entry = Entry(greeting)
  expect entry.move("fr", :drafted, first_three) fails :has_problems([:blank])
  entry.write("fr", `Salut {name}`)
  expect entry.exported("fr") == `Hi {name}`
  expect entry.move("fr", :seen, first_three) fails :not_reviewed
  entry.move("fr", :reviewed, first_three)
  entry.move("fr", :seen, first_three)
  expect entry.exported("fr") == `Salut {name}` and entry.exported("de") == `Hi {name}`
}

test "a damaged or long draft can't be reviewed" {
  var entry = Entry(greeting)
  entry.write("fr", each("Salut", `Salut {nom}`, `{name} {name}`, `Bien le bonjour {name}`))
  expect entry.move("fr", :reviewed, first_three) fails :has_problems(_)
  expect entry.card("fr").stage == :drafted
}

test "an edit undoes a review, unless nothing changed" {
  var entry = reviewed()
  entry.write("fr", `Salut {name}`)
  expect entry.card("fr").stage == :reviewed
  entry.write("fr", `Coucou {name}`)
  expect entry.card("fr").stage == :drafted
  entry.write("fr", " ")
  expect entry.card("fr") == Card {}
}

// A backup that was edited by hand can hold a draft with no text.
expect Card { stage: :drafted }.with_text("") == Card {}

test "a lower limit sends back only what no longer fits" {
  expect reviewed().carried(Source { ..greeting, limit: 12 }).card("fr").stage == :reviewed
  expect reviewed().carried(Source { ..greeting, limit: 11 }).card("fr").stage == :drafted
}

test "the old translation stays beside the wording it was for, until the next review" {
  var entry = reviewed()
    .carried(Source { ..greeting, text: `Hey {name}` })
    .carried(Source { ..greeting, text: `Bye {name}` })
  expect entry.card("fr").stage == :drafted and entry.card("fr").is_outdated(entry.source)
  entry.write("fr", `Adieu {name}`)
  expect not entry.card("fr").is_outdated(entry.source)
  expect entry.card("fr").earlier == Earlier { source: `Hi {name}`, translation: `Salut {name}` }
  entry.move("fr", :reviewed, first_three)
  expect entry.card("fr").earlier is none
}

// Words to build lines from. Each has the code that it shows the game to fill in, and its stray
// signs, both worked out by hand.
table Word      | text: Str     | placeholder: Str | shows: Str | strays: Str {
  plain         | "été"         | ""               | ""         | ""
  percent       | "50%"         | ""               | ""         | "%"
  doubled       | "%%"          | ""               | "%"        | ""
  tripled       | "%%%"         | ""               | "%"        | "%"
  printf        | "%d"          | "%d"             | "%"        | ""
  doubled_first | "%%%d"        | "%d"             | "%"        | ""
  halved        | "%1$s%"       | "%1$s"           | "%"        | "%"
  opening       | `{`           | ""               | ""         | `{`
  closing       | `:}`          | ""               | ""         | `}`
  braces        | `{n}`         | `{n}`            | `{`        | ""
  double_braces | `{{n}}`       | `{{n}}`          | `{`        | ""
  opened_twice  | `{{n}`        | `{n}`            | `{`        | `{`
  closed_twice  | `{n}}`        | `{n}`            | `{`        | `}`
  parted        | `%{n}%`       | `{n}`            | `{`        | "%%"
  date          | `{day:%d}`    | `{day:%d}`       | `{`        | ""
  tag           | "<size=50%>"  | "<size=50%>"     | ""         | ""
  braces_tag    | `<color={0}>` | `<color={0}>`    | `{`        | ""
  printf_tag    | "[color=%s]"  | "[color=%s]"     | "%"        | ""
}

type Swaps = List<(Word, u8)> where it.size <= 4
type Words = List<Word> where it.size <= 4

// No placeholder runs over the end of a line, so these words can't join up into a new one.
fn line(words: [Word]) -> Text { "Oh\n" + words.map(word => word.text).join("\n") }

fn strays(words: [Word], sign: u8) -> Int {
  words.sum(word => word.strays.bytes.count(byte => byte == sign))
}

test "a translation reaches the game unless it adds a sign that would break a code" (
  pairs: Swaps,
  added: Words,
) {
  original = pairs.map(pair => pair.0)

  // The translation has the right placeholders, so only its stray signs can keep it out.
  swapped = pairs.map(((word, pick)) => {
    alike = Word.all.filter(other => other.placeholder == word.placeholder)
    alike[pick % alike.size]
  })

  translated = added.filter(word => word.placeholder.is_empty()) + swapped.reversed()

  is_broken = [("%", u8('%')), (`{`, u8('{')), (`{`, u8('}'))].any(((code, sign)) => {
    original.any(word => word.shows == code) and strays(translated, sign) > strays(original, sign)
  })

  var entry = Entry(Source { label: "a", text: line(original) })
  entry.write("fr", line(translated))
  entry.move("fr", :reviewed, first_three) catch _ {}
  expect entry.exported("fr") == line(if is_broken { original } else { translated })
}

const printf_parts: List<List<Text>> = [
  ["", "2$", "(n)"],
  ["", "#", ",", "-8.2", "+#010,.3"],
  ["", "l", "ll", "h", "hh", "z"],
  ["s", "d", "i", "f", "g", "G", "e", "E", "u", "x", "X", "c", "@"],
]

fn printf_code(picks: [u8]) -> Text {
  "%" + List.filled_by(4, i => printf_parts[i][picks[i] % printf_parts[i].size]).join("")
}

fn reaches_the_game(text: Str, translation: Str) -> Bool {
  var entry = Entry(Source { label: "a", text })
  entry.write("fr", translation)
  entry.move("fr", :reviewed, first_three) catch _ {}
  entry.exported("fr") == translation
}

type Picks = List<u8> where it.size == 4

test "no export drops, adds or changes a code" (first: Picks, second: Picks, is_tag: Bool) {
  (code, other) = if is_tag {
    tags = ["<sup>", "</sup>", "<sub>", "</sub>", "[sup]", "[/sub]", "<b>"]
    (Text(tags[first[0] % tags.size]), Text(tags[second[0] % tags.size]))
  } else {
    (printf_code(first), printf_code(second))
  }

  expect reaches_the_game("{code} left", "reste {other}") == (code == other)
  expect reaches_the_game("{code} left", "reste {code}")
  expect not reaches_the_game("{code} left", "reste")
  expect not reaches_the_game("left", "reste {code}")
}
