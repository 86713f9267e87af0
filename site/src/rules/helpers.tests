import ./source { Source }

// Reads "a=Yes b=No".
pub fn strings(text: Str) -> List<Source> {
  text.words().list().map(word => Source { label: word.cut('=').0, text: word.cut('=').1 else "" })
}
