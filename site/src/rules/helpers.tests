import ./source { Source }
import ./styles { Choice, Style, first_three }

// Reads "a=Yes b=No".
pub fn strings(text: Str) -> List<Source> {
  text.words().list().map(word => Source { label: word.cut('=').0, text: word.cut('=').1 else "" })
}

// The first three styles, with these switches flipped.
pub fn flipping(flipped: [Style]) -> Choice {
  Choice { styles: Set.of(Style.all.filter(style => first_three.has(style) != flipped.has(style))) }
}
