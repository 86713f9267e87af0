import ./helpers { flipping }
import ./styles { Style, first_three }

test "every problem is reported" {
  source = Source { label: "hello", text: `Hi {name}`, limit: 10 }
  expect source.problems(`{name}, yo`, first_three).is_empty()
  expect source.problems(`{name}, yo!`, first_three) == [:too_long(1)]
  expect source.problems(`Salut {nom}!`, first_three)
    == [:wrong_placeholders([`{name}`], [`{nom}`]), :too_long(2)]
  expect source.problems(" \u{3000}\n", first_three) == [:blank]
}

test "an accent or an emoji counts as it looks" {
  expect length("Cafe\u{301}") == 4
  expect length("\u{1f1eb}\u{1f1f7}") == 1
}

fn passes(text: Str, translation: Str) -> Bool {
  Source { label: "a", text }.accepts(translation, first_three)
}

test passes {
  "%d%% done", "%d% fait"           => false
  "%d%% done", "%d % fait"          => false
  "%d%% done", "%d %% fait"         => true
  "%d%% done", "%%%d bitti"         => true
  "%d%% done", "%d pour cent"       => true
  "Half price", "50 % de remise"    => true
  `{n} percent done`, `{n} % fait`  => true
  "%d% done", "%d % fait"           => true
  "%d% done", "%d % fait à 100 %"   => false
  `Hi {name}`, `Salut {name}}`      => false
  `Hi {name}`, `Salut {name} {`     => false
  `Hi {name} :}`, `Salut {name} :}` => true
  "Hi", `Salut :}`                  => true
}

test "a translation has to keep %g, %,d, %zu, %#x and <sup>, and can't add one" {
  expect passes("%g m", "%g mètres") and not passes("%g m", each("m", "%e m"))
  expect passes("%,d gold", "%,d or") and not passes("%,d gold", "%d or")
  expect passes("%zu left", "%zu restant") and not passes("%zu left", "restant")
  expect passes("%#x", "%#x") and not passes("%#x", "%x")
  expect passes("m<sup>2</sup>", "m<sup>2</sup>") and not passes("m<sup>2</sup>", "m<sup>2")
  expect not passes("m<sup>2</sup>", "m2</sup>")
  expect not passes("Half price", "%g moitié")
  expect passes("50%gain", "+50 %")
}

fn passes_with(flipped: [Style], text: Str, translation: Str) -> Bool {
  Source { label: "a", text }.accepts(translation, flipping(flipped))
}

test passes_with {
  [:printf], "10% more gold", "+10%d'or"                        => true
  [], "10% more gold", "+10%d'or"                               => false
  [:braces], `{sighs}`, `{soupire}`                             => true
  [], `{sighs}`, `{soupire}`                                    => false
  [:tags], "<b>Go</b>", "Va"                                    => true
  [], "<b>Go</b>", "Va"                                         => false
  [:square_brackets], "Hi [player]", "[player], salut"          => true
  [:square_brackets], "Hi [player]", "Salut [joueur]"           => false
  [:square_brackets], "Hi [player]", "Salut [[player]"          => false
  [], "Hi [player]", "Salut [joueur]"                           => true
  [:dollar_names, :signed_braces], `Hi ${name}`, `Salut ${name}` => true
  [:dollar_names, :signed_braces], `Hi ${name}`, `Salut {name}` => false
  [:dollar_names], `Costs ${0}`, `Coûte {0} $`                  => true
  [:percent_names, :numbered], "Got %count% coins", "%count% pièces" => true
  [:percent_names, :numbered], "Got %count% coins", "%compte% pièces" => false
  [:percent_names, :numbered], "%1 hits %2", "%2 est frappé par %1" => true
  [:percent_names, :numbered], "%1 took %2 damage", "Aïe"       => false
  [:numbered, :printf], "%1% done", "%%1 tamam"                 => true
  [:numbered], "%1% done", "%%1 tamam"                          => false
}

test "a style that's off has no stray signs" {
  expect passes_with([:printf], "%d%% done", "%d % fait")
  expect passes_with([:braces], `Hi {name}`, `Salut {name}}`)
}

test "a signed placeholder counts as one in braces, even inside brackets" {
  flipped: List<Style> = each(
    [:signed_braces, :dollar_names],
    [:signed_braces, :braces],
    [:signed_braces, :square_brackets],
  )
  code = each(`${name}`, `%{name}`, `<color=${name}>`, `[${name}]`)
  expect passes_with(flipped, "Hi {code}", "Salut {code}")
  expect not passes_with(flipped, "Hi {code}", "Salut {code}}")
}

test "a percent sign in another style's placeholder isn't a printf code" {
  code = each("%1", "%count%", `%{name}`)
  expect passes_with(
    [:numbered, :percent_names, :signed_braces],
    "{code} off",
    "{code} : 5 % de remise",
  )
}
