test "braces, printf codes and tags are placeholders" {
  expect find(`{name} has {0:N2} of {{thing}}{}`) == [`{name}`, `{0:N2}`, `{{thing}}`, `{}`]
  expect find("%s%d %1$s %.2f %03ld %(who)s") == ["%s", "%d", "%1$s", "%.2f", "%03ld", "%(who)s"]
  expect find("<color=#f00>é</color><br/>") == ["<color=#f00>", "</color>", "<br/>"]
  expect find("[wave amp=5]Boo[/wave]") == ["[wave amp=5]", "[/wave]"]
  expect find("%dx and %dkm") == ["%d", "%d"]
}

test "ordinary writing has none" {
  text = each(
    "",
    "100% sure",
    "50%",
    "%50 indirim",
    "100%ig",
    "%%d",
    "[sighs]",
    "[a long pause]",
    "<empty>",
    "a < b > c",
    "I <3 you",
    `{open`,
    `closed}`,
    "<",
    "[]",
    "</>",
    "%(",
  )
  expect find(text).is_empty()
}

test "order doesn't matter, but spelling and number do" {
  expect are_same(`{a} gave {b}`, `{b} de {a}`)
  expect not are_same(`{a}`, `{A}`)
  expect not are_same(`{a}`, `{ a }`)
  expect not are_same(`{a}`, "\u{ff5b}a\u{ff5d}")
  expect not are_same(`{{a}}`, `{{a}`)
  expect not are_same(`{a}`, `{a} {a}`)
  expect not are_same(`{a} {a} {b}`, `{a} {b} {b}`)
  expect not are_same("Hello", "Salut %s")
}

expect surplus(["%s", "%d", "%s"], ["%s", "%f"]) == ["%d", "%s"]

test "only a swap of unnumbered codes gets a warning" {
  expect swaps_unnumbered("%s has %d", "%d pour %s")
  expect not swaps_unnumbered("%s has %d", "%s a %d")
  expect not swaps_unnumbered("%1$s has %2$d", "%2$d pour %1$s")
}

test "the pieces of any text join up to make it again" (picks: List<u8>) {
  parts = [`{`, `}`, "%", "<", ">", "[", "]", "/", "b", "s", "1", "$", "(", ")", "é", " ", "="]
  text = picks.map(pick => parts[pick % parts.size]).join("")
  expect pieces(text).map(piece => piece.text).join("") == text
}

// A text's placeholders, then its stray signs, and then the signs that it reserves.
fn reading(text: Str) -> (List<Text>, Text, Text) {
  strays = Sign.all.map(sign => sign.text.repeat(stray_count(text, sign)))
  reserved = Sign.all.filter(sign => reserves(text, sign)).map(sign => sign.text)
  (find(text), strays.join(""), reserved.join(""))
}

// Codes and signs that touch. These were worked out by hand, so they check the grammar as well.
test reading {
  "%%%s%"        => (["%s"], "%", "%")
  "%s%%d"        => (["%s"], "", "%")
  "%%%%%"        => ([], "%", "%")
  "%1$%d"        => (["%d"], "%", "%")
  "%(a%s)d"      => (["%s"], "%", "%")
  "5%d5%dx"      => (["%d"], "%", "%")
  `%{a}%`        => ([`{a}`], "%%", `{}`)
  `%({a})s`      => ([`{a}`], "%", `{}`)
  `{%s}`         => ([`{%s}`], "", `{}`)
  `{%s`          => (["%s"], `{`, "%")
  `{{{a}}}`      => ([`{{a}}`], `{}`, `{}`)
  `{{a}{b}}`     => ([`{a}`, `{b}`], `{}`, `{}`)
  `{a{b}c}`      => ([`{b}`], `{}`, `{}`)
  `}{`           => ([], `{}`, "")
  "\{a\nb}"      => ([], `{}`, "")
  "%<b>%"        => (["<b>"], "%%", "")
  `<<b>{a}</B>>` => (["<b>", `{a}`, "</B>"], "", `{}`)
  `<{a}>[%d]`    => ([`{a}`, "%d"], "", `%{}`)
  `<b={a>}`      => ([`<b={a>`], `}`, "")
  `{<b=}>`       => ([`{<b=}`], "", `{}`)
  `[url={a}%s]`  => ([`[url={a}%s]`], "", `%{}`)
  "<size=50%>d"  => (["<size=50%>"], "", "")
}
