import ./helpers { flipping, strings }
import ./update { updated }

// The hints for the last of these files, which "|" separates.
fn hinted(flipped: [Style], files: Str) -> Text {
  var board = Board()
  for file in files.split('|') { board = updated(board, strings(file)) }
  hints(board.changes, flipping(flipped))
    .map(hint => "{hint.style.name} {hint.label} {hint.example}")
    .join(", ")
}

test hinted {
  [], "a=Yes b=%d:$name c=$other"                     => "dollar_names b $name"
  [], "a=Yes|a=[player]%1"                            => "square_brackets a [player], numbered a %1"
  [], `a=${n} b=\G c=%n%`                             => `percent_names c %n%, signed_braces a ${n}, backslash_codes b \G`
  [], "a=%d%% b=[b]Go[/b] c=%1$d"                     => ""
  [], "a=Go[[b]"                                      => "square_brackets a Go[[b]"
  [], "a=$same b=$renamed c=$gone|a=$same z=$renamed" => ""
  [:dollar_names], "a=$name"                          => ""
  [:braces], `a={name}`                               => `braces a {name}`
}
