// Saving a choice of placeholders, which checks every review again.
part of board

// Edits the choice of placeholders as it now stands. Fails if that would list too many codes.
pub fn Board.choose(edit self, edits: Edits) {
  claim succeeds == ((old @choice).edited(edits).codes.size <= most_codes)
  claim if fails { identical(self, old self) } else { is_edited(old @choice, edits, @choice) }
  claim identical(self, Board { ..old self, entries: @entries, shelf: @shelf, choice: @choice })
  claim if succeeds {
    are_rechecked(old @entries, @choice, @entries) and are_rechecked(old @shelf, @choice, @shelf)
  }

  // Whatever is chosen, no translation is lost or altered, and no card is reviewed.
  claim keeps_all_work(old @entries, @entries) and keeps_all_work(old @shelf, @shelf)

  choice = @choice.edited(edits)
  if choice.codes.size > most_codes { fail CodeRefusal.too_many }
  @entries = @entries.map(entry => entry.rechecked(choice))
  @shelf = @shelf.map(entry => entry.rechecked(choice))
  @choice = choice
}

spec fn are_rechecked(before: [Entry], choice: Choice, after: [Entry]) -> Bool {
  after.size == before.size
    and every i in 0..before.size { is_rechecked(before[i], choice, after[i]) }
}

spec fn keeps_all_work(before: [Entry], after: [Entry]) -> Bool {
  after.size == before.size and every i in 0..before.size {
    every language: Text {
      (was, now) = (before[i].card(language), after[i].card(language))
      (now.text, now.earlier) == (was.text, was.earlier)
        and (now.stage == was.stage or (was.stage.is_approved and now.stage == :drafted))
    }
  }
}
