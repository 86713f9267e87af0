// Replacing a word throughout a lane.
part of board

// One card that a replacement changes.
pub data ReplacedCard { source: Source, before: Card, after: Card }

fn replaced_card(
  entry: Entry,
  language: Str,
  replacement: Replacement,
  choice: Choice,
) -> ReplacedCard? {
  if is_blank(entry.source.text) { return none }
  before = entry.card(language)
  after = before.replaced(replacement, entry.source, choice)
  if after == before { none } else { ReplacedCard { source: entry.source, before, after } }
}

// What a replacement would do to a lane. One that has been taken away has no cards to change.
pub fn Board.replace_preview(self, lane: Language, replacement: Replacement) -> List<ReplacedCard> {
  // It has just the cards whose text would change, in the source's order.
  spec changing = @entries.filter(entry => would_change(entry, lane.code, replacement))
  claim if @languages.has(lane) {
    result.size == changing.size and every i in 0..result.size {
      ReplacedCard { source, before, after } = result[i]
      source == changing[i].source
        and before == changing[i].card(lane.code)
        and is_replaced(before, replacement, source, @choice, after)
    }
  } else {
    result.is_empty()
  }

  if not @languages.has(lane) { return [] }
  @entries.filter_map(entry => replaced_card(entry, lane.code, replacement, @choice))
}

spec fn would_change(entry: Entry, language: Str, replacement: Replacement) -> Bool {
  card = entry.card(language)
  not is_blank(entry.source.text)
    and card.stage is :drafted | :reviewed | :seen
    and card.text.replace(replacement.find, replacement.put_in) != card.text
}

// Another tab has changed what the replacement would do.
pub data CardsChanged {}

// Makes a replacement throughout a lane, unless what that would do has changed since `shown` was
// previewed.
pub fn Board.replace(edit self, lane: Language, replacement: Replacement, shown: [ReplacedCard]) {
  claim succeeds == ((old self).replace_preview(lane, replacement) == shown)
  claim if fails { identical(self, old self) }

  // No source string changes, nor another lane, nor what's kept for removed strings.
  claim keeps_all_but_entries(old self, self)
  claim every i in 0..@entries.size { keeps_other_lanes((old @entries)[i], @entries[i], lane.code) }

  // Only the cards that were shown change, and each ends up just as it was shown.
  claim every i in 0..@entries.size {
    (was, now) = ((old @entries)[i], @entries[i])
    identical(now, was) or any listed in shown { is_as_listed(was, now, lane.code, listed) }
  }

  claim every listed in shown {
    fails or any i in 0..@entries.size {
      is_as_listed((old @entries)[i], @entries[i], lane.code, listed)
    }
  }

  if @replace_preview(lane, replacement) != shown { fail CardsChanged {} }
  if shown.is_empty() { return }
  for edit entry in @entries {
    if replaced_card(entry, lane.code, replacement, @choice) is not none {
      entry.replace(lane.code, replacement, @choice)
    }
  }

  prove every i in 0..@entries.size {
    if replaced_card((old @entries)[i], lane.code, replacement, @choice) is some(listed) {
      is_as_listed((old @entries)[i], @entries[i], lane.code, listed)
    }
  }

  prove every listed in shown {
    any i in 0..@entries.size {
      replaced_card((old @entries)[i], lane.code, replacement, @choice) == listed
    }
  }
}

spec fn is_as_listed(was: Entry, now: Entry, language: Str, listed: ReplacedCard) -> Bool {
  listed.source == was.source
    and listed.before == was.card(language)
    and listed.after == now.card(language)
}
