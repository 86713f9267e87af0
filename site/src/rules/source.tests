import ./styles { Style, first_three }

test "every problem is reported" {
  source = Source { label: "hello", text: `Hi {name}`, limit: 10 }
  expect source.problems(`{name}, yo`, first_three).is_empty()
  expect source.problems(`{name}, yo!`, first_three) == [:too_long(1)]
  expect source.problems(`Salut {nom}!`, first_three)
    == [:wrong_placeholders([`{name}`], [`{nom}`]), :too_long(2)]
  expect source.problems(" \u{3000}\n", first_three) == [:blank]
}

test "an accent or an emoji counts as it looks" {
  expect length("Cafe\u{301}") == 4
  expect length("\u{1f1eb}\u{1f1f7}") == 1
}

fn passes(text: Str, translation: Str) -> Bool {
  Source { label: "a", text }.accepts(translation, first_three)
}

test passes {
  "%d%% done", "%d% fait"           => false
  "%d%% done", "%d % fait"          => false
  "%d%% done", "%d %% fait"         => true
  "%d%% done", "%%%d bitti"         => true
  "%d%% done", "%d pour cent"       => true
  "Half price", "50 % de remise"    => true
  `{n} percent done`, `{n} % fait`  => true
  "%d% done", "%d % fait"           => true
  "%d% done", "%d % fait à 100 %"   => false
  `Hi {name}`, `Salut {name}}`      => false
  `Hi {name}`, `Salut {name} {`     => false
  `Hi {name} :}`, `Salut {name} :}` => true
  "Hi", `Salut :}`                  => true
}

test "a translation has to keep %g, %,d, %zu, %#x and <sup>, and can't add one" {
  expect passes("%g m", "%g mètres") and not passes("%g m", each("m", "%e m"))
  expect passes("%,d gold", "%,d or") and not passes("%,d gold", "%d or")
  expect passes("%zu left", "%zu restant") and not passes("%zu left", "restant")
  expect passes("%#x", "%#x") and not passes("%#x", "%x")
  expect passes("m<sup>2</sup>", "m<sup>2</sup>") and not passes("m<sup>2</sup>", "m<sup>2")
  expect not passes("m<sup>2</sup>", "m2</sup>")
  expect not passes("Half price", "%g moitié")
  expect passes("50%gain", "+50 %")
}

fn passes_with(styles: [Style], text: Str, translation: Str) -> Bool {
  Source { label: "a", text }.accepts(translation, Choice { styles: Set.of(styles) })
}

test "a style that's off is plain words" {
  expect passes_with([:braces, :tags], "10% more gold", "+10%d'or")
  expect not passes("10% more gold", "+10%d'or")
  expect passes_with([:printf, :tags], `{sighs}`, `{soupire}`)
  expect not passes(`{sighs}`, `{soupire}`)
  expect passes_with([:braces, :printf], "<b>Go</b>", "Va") and not passes("<b>Go</b>", "Va")
}

test "a style that's off has no stray signs" {
  expect passes_with([:braces, :tags], "%d%% done", "%d % fait")
  expect passes_with([:printf, :tags], `Hi {name}`, `Salut {name}}`)
}
