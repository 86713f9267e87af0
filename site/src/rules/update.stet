// Brings a board up to date with a new source file.
import ./board { Board }
import ./card { is_carried }
import ./changes { is_listed }
import ./entry { Entry }
import ./pairing { Pairing, pair }
import ./source { Source, is_blank }

pub fn updated(board: Board, file: [Source]) -> Board {
  // The board has the file's strings, in the file's order.
  claim result.entries.size == file.size
  claim every i in 0..file.size {
    result.entries[i].source.label == file[i].label
      and result.entries[i].source.text == file[i].text
  }

  // The file's limits and notes are taken, and the game keeps its name, its lanes and its
  // placeholders.
  claim every i in 0..file.size {
    source = result.entries[i].source
    (file[i].limit is none or source.limit == file[i].limit)
      and (file[i].note.is_empty() or source.note == file[i].note)
  }

  claim result.game == board.game and result.languages == board.languages
  claim result.choice == board.choice

  // An unchanged or renamed string keeps its cards, and a reworded one's go back to draft.
  claim every i in 0..file.size {
    every j in 0..board.entries.size {
      if is_plainly_heir(board.entries, j, file, i) {
        inherits(board, board.entries[j], result.entries[i])
      }
    }
  }

  // A removed string's translations return with it.
  claim every i in 0..file.size {
    every k in 0..board.shelf.size {
      if is_return_of(board, k, file[i]) { is_restored(board, k, file, i, result.entries[i]) }
    }
  }

  // A string that has plainly gone leaves its limit and note on the shelf.
  claim every was in board.entries {
    is_gone = every now in file {
      now.label != was.source.label and now.text != was.source.text
    }

    if is_gone and (was.source.limit is not none or not was.source.note.is_empty()) {
      result.shelf.has(was)
    }
  }

  // They return with it too.
  claim every i in 0..file.size {
    every k in 0..board.shelf.size {
      if is_last_left_as(board, k, file[i]) {
        has_limit_and_note_back(board, board.shelf[k].source, file[i], result.entries[i].source)
      }
    }
  }

  // Whatever the file holds, nobody's work is lost.
  claim every was in board.entries {
    not was.has_translations()
      or result.shelf.has(was)
      or any now in result.entries { inherits(board, was, now) }
  }

  claim every was in board.shelf {
    result.shelf.has(was) or any now in result.entries { now.has_all_of(was) }
  }

  // Nor does a translation ever count as reviewed for words that it wasn't reviewed for.
  claim every now in result.entries { has_only_earned_reviews(board, now) }

  // The news compares the old board with the new one. If there's none, the last news stays.
  spec news = if result.version == board.version { [] } else { result.changes }
  claim news == changes.list(
    board.sources(),
    result.sources(),
    board.shelf.map(entry => entry.source),
    pair(board.sources(), file),
  )
  claim if news.is_empty() {
    result.version == board.version and result.changes == board.changes
  } else {
    result.version == board.version + 1
  }

  // A rename or a rewording is listed as one, and not as a removal and an addition.
  claim every i in 0..file.size {
    every j in 0..board.entries.size {
      if is_plainly_heir(board.entries, j, file, i) {
        is_listed(board.entries[j].source, result.entries[i].source, news)
      }
    }
  }

  // A blank text says nothing of which string it was, so it takes no label from one that stays.
  claim every change in news {
    if change.kind == :renamed and is_blank(change.source.text) and change.was is some(was) {
      not is_label_in_both(was.label, board.entries, file)
        and not is_label_in_both(change.source.label, board.entries, file)
    }
  }

  before = board.sources()
  pairing = pair(before, file)

  // The pairing finds each string that anyone would say is an old one's heir.
  prove every i in 0..file.size {
    every j in 0..board.entries.size {
      if is_plainly_heir(board.entries, j, file, i) { pairing.origins[i] == j }
    }
  }

  entries = List.filled_by(file.size, i => next_entry(board, pairing.origins[i], file[i]))
  shelved = board.shelf.map(entry => entry.source)
  changed = changes.list(before, entries.map(entry => entry.source), shelved, pairing)

  shelf = next_shelf(board, entries, pairing)
  var next = board.with_strings(entries, shelf)

  // Pasting the same file twice mustn't wipe out the news of what it changed.
  if not changed.is_empty() {
    next.version += 1
    next.changes = changed
  }

  next
}

fn next_entry(board: Board, origin: Size?, source: Source) -> Entry {
  claim result.source.is_same_string(source) and has_only_earned_reviews(board, result)
  claim result.is_sound(board.choice)
  claim if origin is some(j) {
    j < board.entries.size and inherits(board, board.entries[j], result)
  }

  claim every k in 0..board.shelf.size {
    if is_return_of(board, k, source) {
      every language: Text {
        board.shelf[k].card(language).stage == :untranslated
          or carries_card(board.shelf[k], result, language)
          or (origin is some(j)
            and board.entries[j].card(language).stage != :untranslated
            and carries_card(board.entries[j], result, language))
      }
    }
  }

  j = origin else {
    filled = filled_from_shelf(board, source)
    return (last_translated(board, source) else return Entry(filled)).carried(filled)
  }

  was = board.entries[j]
  filled = source.filled_from(was.source)
  if was.source.is_same_string(source) { return was.carried(filled) }

  // A removed string can also return as a rename or a rewording of one that's on the board.
  var entry = was.carried(filled_from_shelf(board, filled))
  if last_translated(board, source) is some(shelved) { entry.fill_from(shelved) }
  entry
}

// Fills in the limit and note that this string had when it was last removed.
fn filled_from_shelf(board: Board, source: Source) -> Source {
  last = board.shelf.last_where(entry => entry.source.is_same_string(source)) else return source
  source.filled_from(last.source)
}

// This string as it was when it was last removed with translations.
fn last_translated(board: Board, source: Source) -> read Entry? {
  board.shelf.last_where(entry => entry.source.is_same_string(source) and entry.has_translations())
}

fn is_worth_keeping(entry: Entry) -> Bool {
  entry.has_translations() or entry.source.limit is not none or not entry.source.note.is_empty()
}

fn next_shelf(board: Board, entries: [Entry], pairing: Pairing) -> List<Entry> {
  proved require pairing.heirs.size == board.entries.size
  claim every j in 0..board.entries.size {
    if pairing.heirs[j] is none and is_worth_keeping(board.entries[j]) {
      result.has(board.entries[j])
    }
  }

  claim every entry in result { entry.is_sound(board.choice) }
  claim every was in board.shelf {
    result.has(was) or any now in entries { now.has_all_of(was) }
  }

  var shelf = copy board.shelf
  for i, now in entries {
    if pairing.origins[i] is some(j) and board.entries[j].source.is_same_string(now.source) {
      continue
    }

    shelf.retain(was => not now.has_all_of(was))
  }

  for j, entry in board.entries {
    if pairing.heirs[j] is none and is_worth_keeping(entry) { shelf.push(entry) }
  }

  shelf
}

// Every card of `was` is carried, except that the shelf may fill the ones that had no translation.
spec fn inherits(board: Board, was: Entry, now: Entry) -> Bool {
  every language: Text {
    can_be_filled =
      was.card(language).stage == :untranslated and not was.source.is_same_string(now.source)
    carries_card(was, now, language)
      or (can_be_filled and any shelved in board.shelf {
        shelved.source.is_same_string(now.source) and carries_card(shelved, now, language)
      })
  }
}

spec fn carries_card(was: Entry, now: Entry, language: Str) -> Bool {
  is_carried(was.card(language), was.source, now.source, now.card(language))
}

// Whether anyone would say that the file's string `i` is what the old string `j` has become. This
// leaves out only the ties among strings that have the same label or the same text.
spec fn is_plainly_heir(entries: [Entry], j: Int, file: [Source], i: Int) -> Bool {
  (was, now) = (entries[j].source, file[i])
  has_own_label = (every k in 0..entries.size { k == j or entries[k].source.label != was.label })
    and (every k in 0..file.size { k == i or file[k].label != now.label })
  is_new_text_own = every k in 0..entries.size { k == j or entries[k].source.text != now.text }
  is_old_text_own = every k in 0..file.size { k == i or file[k].text != was.text }
  has_label_that_stays =
    is_label_in_both(was.label, entries, file) or is_label_in_both(now.label, entries, file)

  is_unchanged = was.is_same_string(now) and has_own_label
  is_renamed = was.text == now.text
    and is_new_text_own
    and is_old_text_own
    and not (is_blank(now.text) and has_label_that_stays)
  is_reworded = was.label == now.label
    and has_own_label
    and (is_new_text_own or is_blank(now.text))
    and (is_old_text_own or is_blank(was.text))
  is_unchanged or is_renamed or is_reworded
}

spec fn is_label_in_both(label: Str, entries: [Entry], file: [Source]) -> Bool {
  (any entry in entries { entry.source.label == label })
    and (any source in file { source.label == label })
}

// Whether `source` isn't on the board, and the shelf's entry `k` is how it last left.
spec fn is_last_left_as(board: Board, k: Int, source: Source) -> Bool {
  board.shelf[k].source.is_same_string(source)
    and (every later in k + 1..board.shelf.size {
      not board.shelf[later].source.is_same_string(source)
    })
    and (every entry in board.entries { not entry.source.is_same_string(source) })
}

// The same, among the times that it left with translations.
spec fn is_return_of(board: Board, k: Int, source: Source) -> Bool {
  board.shelf[k].source.is_same_string(source)
    and (every later in k + 1..board.shelf.size {
      not board.shelf[later].source.is_same_string(source)
        or not board.shelf[later].has_translations()
    })
    and (every entry in board.entries { not entry.source.is_same_string(source) })
}

// Each is as it was, unless the file or a renamed or reworded string has brought its own.
spec fn has_limit_and_note_back(board: Board, was: Source, given: Source, now: Source) -> Bool {
  others = board.sources().filter(it => it.label == given.label or it.text == given.text) + [given]
  (now.limit == was.limit or (now.limit is not none and others.any(it => it.limit == now.limit)))
    and (now.note == was.note
      or (not now.note.is_empty() and others.any(it => it.note == now.note)))
}

// Each translation is back, unless a renamed or reworded string has brought its own to that lane.
spec fn is_restored(board: Board, k: Int, file: [Source], i: Int, now: Entry) -> Bool {
  shelved = board.shelf[k]
  every language: Text {
    shelved.card(language).stage == :untranslated
      or carries_card(shelved, now, language)
      or any j in 0..board.entries.size {
        could_be_heir(board.entries, j, file, i)
          and board.entries[j].card(language).stage != :untranslated
          and carries_card(board.entries[j], now, language)
      }
  }
}

// The two share a label or a text, and the old one hasn't plainly become some other string.
spec fn could_be_heir(entries: [Entry], j: Int, file: [Source], i: Int) -> Bool {
  (entries[j].source.label == file[i].label or entries[j].source.text == file[i].text)
    and every k in 0..file.size { k == i or not is_plainly_heir(entries, j, file, k) }
}

spec fn has_only_earned_reviews(board: Board, now: Entry) -> Bool {
  every language: Text {
    not now.card(language).stage.is_approved
      or (any was in board.entries { has_review_from(was, now, language) })
      or (any was in board.shelf { has_review_from(was, now, language) })
  }
}

spec fn has_review_from(was: Entry, now: Entry, language: Str) -> Bool {
  was.source.text == now.source.text and was.card(language) == now.card(language)
}
