import ./helpers { flipping, joined }
import ./styles { Code, first_three }

test "braces, printf codes and tags are placeholders" {
  expect find(`{name} has {0:N2} of {{thing}}{}`, first_three)
    == [`{name}`, `{0:N2}`, `{{thing}}`, `{}`]
  expect find("%s%d %1$s %.2f %03ld %(who)s", first_three)
    == ["%s", "%d", "%1$s", "%.2f", "%03ld", "%(who)s"]
  expect find("<color=#f00>é</color><br/>", first_three) == ["<color=#f00>", "</color>", "<br/>"]
  expect find("[wave amp=5]Boo[/wave]", first_three) == ["[wave amp=5]", "[/wave]"]
  expect find("%dx and %dkm", first_three) == ["%d", "%d"]
}

test "ordinary writing has none" {
  text = each(
    "",
    "100% sure",
    "50%",
    "%50 indirim",
    "100%ig",
    "%%d",
    "[sighs]",
    "[a long pause]",
    "<empty>",
    "a < b > c",
    "I <3 you",
    `{open`,
    `closed}`,
    "<",
    "[]",
    "</>",
    "%(",
  )
  expect find(text, first_three).is_empty()
}

test "order doesn't matter, but spelling and number do" {
  expect are_same(`{a} gave {b}`, `{b} de {a}`, first_three)
  expect not are_same(`{a}`, `{A}`, first_three)
  expect not are_same(`{a}`, `{ a }`, first_three)
  expect not are_same(`{a}`, "\u{ff5b}a\u{ff5d}", first_three)
  expect not are_same(`{{a}}`, `{{a}`, first_three)
  expect not are_same(`{a}`, `{a} {a}`, first_three)
  expect not are_same(`{a} {a} {b}`, `{a} {b} {b}`, first_three)
  expect not are_same("Hello", "Salut %s", first_three)
}

expect surplus(["%s", "%d", "%s"], ["%s", "%f"]) == ["%d", "%s"]

test "only a swap of unnumbered codes gets a warning" {
  expect swaps_unnumbered("%s has %d", "%d pour %s", first_three)
  expect not swaps_unnumbered("%s has %d", "%s a %d", first_three)
  expect not swaps_unnumbered("%1$s has %2$d", "%2$d pour %1$s", first_three)
}

test "the pieces of any text join up to make it again" (
  picks: List<u8>,
  flipped: List<Style>,
  codes: List<Code>,
) {
  signs = [
    `{`,
    `}`,
    "%",
    "<",
    ">",
    "[",
    "]",
    "/",
    "b",
    "s",
    "1",
    "$",
    "(",
    ")",
    "é",
    " ",
    "=",
    ".",
    `\`,
  ]
  text = joined(signs + codes.map(code => code[..]), picks)
  for choice in [first_three, Choice { ..flipping(flipped), codes }] {
    expect pieces(text, choice).map(piece => piece.text).join("") == text
  }
}

// A text's placeholders, then its stray signs, and then the signs that it reserves.
fn reading(text: Str) -> (List<Text>, Text, Text) {
  strays = Sign.all.map(sign => sign.text.repeat(stray_count(text, sign, first_three)))
  reserved = Sign.all.filter(sign => reserves(text, sign, first_three)).map(sign => sign.text)
  (find(text, first_three), strays.join(""), reserved.join(""))
}

// Codes and signs that touch. These were worked out by hand, so they check the grammar as well.
test reading {
  "%%%s%"        => (["%s"], "%", "%")
  "%s%%d"        => (["%s"], "", "%")
  "%%%%%"        => ([], "%", "%")
  "%1$%d"        => (["%d"], "%", "%")
  "%(a%s)d"      => (["%s"], "%", "%")
  "5%d5%dx"      => (["%d"], "%", "%")
  `%{a}%`        => ([`{a}`], "%%", `{}`)
  `%({a})s`      => ([`{a}`], "%", `{}`)
  `{%s}`         => ([`{%s}`], "", `{}`)
  `{%s`          => (["%s"], `{`, "%")
  `{{{a}}}`      => ([`{{a}}`], `{}`, `{}`)
  `{{a}{b}}`     => ([`{a}`, `{b}`], `{}`, `{}`)
  `{a{b}c}`      => ([`{b}`], `{}`, `{}`)
  `}{`           => ([], `{}`, "")
  "\{a\nb}"      => ([], `{}`, "")
  "%<b>%"        => (["<b>"], "%%", "")
  `<<b>{a}</B>>` => (["<b>", `{a}`, "</B>"], "", `{}`)
  `<{a}>[%d]`    => ([`{a}`, "%d"], "", `%{}`)
  `<b={a>}`      => ([`<b={a>`], `}`, "")
  `{<b=}>`       => ([`{<b=}`], "", `{}`)
  `[url={a}%s]`  => ([`[url={a}%s]`], "", `%{}`)
  "<size=50%>d"  => (["<size=50%>"], "", "")
}

fn found_with(flipped: [Style], text: Str) -> Text { find(text, flipping(flipped)).join(" ") }

test found_with {
  [:square_brackets], "Hi [player]"                           => "[player]"
  [:square_brackets], "[[Locked] [a long pause] []"           => ""
  [:square_brackets], "[[[a]] [b[c] [é!] [[b]"                => "[a] [c] [é!]"
  [:square_brackets], "[a\tb] [a\nb] [a\u{a0}b] [a\u{3000}b]" => ""
  [:square_brackets], `[wave amp=5][{name}]`                  => `[wave amp=5] [{name}]`
  [], "[[b] [player]"                                         => "[b]"
  [:square_brackets, :backslash_codes], `\C[2]Hi \N[1], 5\G`  => `\C[2] \N[1] \G`
  [:square_brackets, :backslash_codes], `\Ab[x] \[1]`         => `\Ab [x] [1]`
  [:backslash_codes], `\ \. \é \C[] \C[2 \FS[12][3] \V[\V[1]]` => `\C \C \FS[12] \V \V[1]`
  [:dollar_names, :signed_braces], "$hero.name owes $5 to $foe." => "$hero.name $foe"
  [:dollar_names, :signed_braces], "$heroさん"                => "$hero"
  [:dollar_names], "$_a1.b_.c $a..b $a.1 $$x $é $"            => "$_a1.b_.c $a $a $x"
  [:signed_braces], `${a} %{b} ${{c}} ${{d} %%{e} ${`         => `${a} %{b} ${{c}} {d} {e}`
  [:signed_braces, :braces], `${a} {b}`                       => `${a}`
  [:percent_names, :numbered], "%count% of %1, %2$d and %d%%" => "%count% %1 %2$d %d"
  [:percent_names], "%a.b%%c_1% %s%d %ld% %a b% %1a%"         => "%a.b% %c_1% %s %d %ld"
  [:percent_names, :printf], "%d%% %%a%"                      => "%d% %a%"
  [:numbered], "%12 %1st %%1 % 50%"                           => "%12 %1s"
  [:numbered, :printf], "%1st %%1 %2$d"                       => "%1 %1 %2"
}

test "each style finds its own example, and no other style finds all of it" {
  (style, other) = (each(Style.all), each(Style.all))
  found = find(style.example, Choice { styles: Set.of([other]) })
  expect (found == [style.example]) == (other == style)
}

test "only printf codes get the warning about changed places" {
  choice = flipping([:percent_names, :numbered, :signed_braces])
  expect not swaps_unnumbered("%1 hits %2", "%2 est frappé par %1", choice)
  expect not swaps_unnumbered(`%a% %{b} %s`, `%s %{b} %a%`, choice)
  expect swaps_unnumbered("%1 %s %d", "%1 %d %s", choice)
}

fn found_among(codes: List<Code>, text: Str) -> Text { find(text, Choice { codes }).join(" ") }

test found_among {
  ["@hero", "@hero2"], "@hero2 meets @hero and @Hero" => "@hero2 @hero"
  ["@hero2", "@hero"], "a@heroine @hero2"             => "@hero @hero2"
  ["♥", "é"], "♥♥ è é"                                => "♥ ♥ é"
  ["aa"], "aaa"                                       => "aa"
  ["%d!", "%"], "%d! %d %%"                           => "%d! %d % %"
  ["name"], `{name} name`                             => `{name} name`
}

test "a code of your own is no stray sign, and isn't taken for a style that it resembles" {
  choice = Choice { codes: ["%", `{me`, "%you"] }
  for sign in Sign.all {
    expect stray_count(`% {me %you`, sign, choice) == 0 and not reserves(`% {me %you`, sign, choice)
  }

  expect not swaps_unnumbered("% %you", "%you %", choice)
}
