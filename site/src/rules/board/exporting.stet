// What goes into the game.
part of board

// Every string, in the source's order, as it goes into the game.
pub fn Board.exported(self, language: Str) -> List<Source> {
  claim result.size == @entries.size
  claim every i in 0..result.size {
    (result[i].label, result[i].path) == (@entries[i].source.label, @entries[i].source.path)
      and result[i].text == @entries[i].exported(language)
  }

  claim every i in 0..result.size {
    is_safe_for_game(@entries[i].source, result[i].text, @choice)
  }

  @entries.map(entry => Source {
    label: entry.source.label,
    text: entry.exported(language),
    path: entry.source.path,
  })
}

// The game never gets a damaged placeholder, or a translation that's too long. Nor does a
// translator add a sign that the game would take for a broken code.
spec fn is_safe_for_game(source: Source, text: Str, choice: Choice) -> Bool {
  is_permutation(placeholders.find(source.text, choice), placeholders.find(text, choice))
    and (text == source.text or source.fits(text))
    and every sign: Sign {
      if reserves(source.text, sign, choice) {
        stray_count(text, sign, choice) <= stray_count(source.text, sign, choice)
      }
    }
}
