import ./styles { first_three }

test "braces, printf codes and tags are placeholders" {
  expect find(`{name} has {0:N2} of {{thing}}{}`, first_three)
    == [`{name}`, `{0:N2}`, `{{thing}}`, `{}`]
  expect find("%s%d %1$s %.2f %03ld %(who)s", first_three)
    == ["%s", "%d", "%1$s", "%.2f", "%03ld", "%(who)s"]
  expect find("<color=#f00>é</color><br/>", first_three) == ["<color=#f00>", "</color>", "<br/>"]
  expect find("[wave amp=5]Boo[/wave]", first_three) == ["[wave amp=5]", "[/wave]"]
  expect find("%dx and %dkm", first_three) == ["%d", "%d"]
}

test "ordinary writing has none" {
  text = each(
    "",
    "100% sure",
    "50%",
    "%50 indirim",
    "100%ig",
    "%%d",
    "[sighs]",
    "[a long pause]",
    "<empty>",
    "a < b > c",
    "I <3 you",
    `{open`,
    `closed}`,
    "<",
    "[]",
    "</>",
    "%(",
  )
  expect find(text, first_three).is_empty()
}

test "order doesn't matter, but spelling and number do" {
  expect are_same(`{a} gave {b}`, `{b} de {a}`, first_three)
  expect not are_same(`{a}`, `{A}`, first_three)
  expect not are_same(`{a}`, `{ a }`, first_three)
  expect not are_same(`{a}`, "\u{ff5b}a\u{ff5d}", first_three)
  expect not are_same(`{{a}}`, `{{a}`, first_three)
  expect not are_same(`{a}`, `{a} {a}`, first_three)
  expect not are_same(`{a} {a} {b}`, `{a} {b} {b}`, first_three)
  expect not are_same("Hello", "Salut %s", first_three)
}

expect surplus(["%s", "%d", "%s"], ["%s", "%f"]) == ["%d", "%s"]

test "only a swap of unnumbered codes gets a warning" {
  expect swaps_unnumbered("%s has %d", "%d pour %s", first_three)
  expect not swaps_unnumbered("%s has %d", "%s a %d", first_three)
  expect not swaps_unnumbered("%1$s has %2$d", "%2$d pour %1$s", first_three)
}

test "the pieces of any text join up to make it again" (picks: List<u8>) {
  parts = [`{`, `}`, "%", "<", ">", "[", "]", "/", "b", "s", "1", "$", "(", ")", "é", " ", "="]
  text = picks.map(pick => parts[pick % parts.size]).join("")
  expect pieces(text, first_three).map(piece => piece.text).join("") == text
}

// A text's placeholders, then its stray signs, and then the signs that it reserves.
fn reading(text: Str) -> (List<Text>, Text, Text) {
  strays = Sign.all.map(sign => sign.text.repeat(stray_count(text, sign, first_three)))
  reserved = Sign.all.filter(sign => reserves(text, sign, first_three)).map(sign => sign.text)
  (find(text, first_three), strays.join(""), reserved.join(""))
}

// Codes and signs that touch. These were worked out by hand, so they check the grammar as well.
test reading {
  "%%%s%"        => (["%s"], "%", "%")
  "%s%%d"        => (["%s"], "", "%")
  "%%%%%"        => ([], "%", "%")
  "%1$%d"        => (["%d"], "%", "%")
  "%(a%s)d"      => (["%s"], "%", "%")
  "5%d5%dx"      => (["%d"], "%", "%")
  `%{a}%`        => ([`{a}`], "%%", `{}`)
  `%({a})s`      => ([`{a}`], "%", `{}`)
  `{%s}`         => ([`{%s}`], "", `{}`)
  `{%s`          => (["%s"], `{`, "%")
  `{{{a}}}`      => ([`{{a}}`], `{}`, `{}`)
  `{{a}{b}}`     => ([`{a}`, `{b}`], `{}`, `{}`)
  `{a{b}c}`      => ([`{b}`], `{}`, `{}`)
  `}{`           => ([], `{}`, "")
  "\{a\nb}"      => ([], `{}`, "")
  "%<b>%"        => (["<b>"], "%%", "")
  `<<b>{a}</B>>` => (["<b>", `{a}`, "</B>"], "", `{}`)
  `<{a}>[%d]`    => ([`{a}`, "%d"], "", `%{}`)
  `<b={a>}`      => ([`<b={a>`], `}`, "")
  `{<b=}>`       => ([`{<b=}`], "", `{}`)
  `[url={a}%s]`  => ([`[url={a}%s]`], "", `%{}`)
  "<size=50%>d"  => (["<size=50%>"], "", "")
}
