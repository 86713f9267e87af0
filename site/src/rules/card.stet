// A card is one string's translation into one language.
import ./source { Problem, Source, is_blank }
import ./styles { Choice }

pub table Stage | title: Str     | is_approved: Bool {
  untranslated  | "Untranslated" | false
  drafted       | "Drafted"      | false
  reviewed      | "Reviewed"     | true
  seen          | "Seen in game" | true
}

// How the source read before it was reworded, and the translation that was written for that.
pub data Earlier { source: Text, translation: Text }

// A reworded card keeps `earlier` until it's reviewed again, even if a newer text is drafted or the
// wording is put back. So ask the three methods below what it means now.
pub data Card { stage: Stage = :untranslated, text: Text = "", earlier: Earlier? = none }

pub type Refusal = has_problems(List<Problem>) | not_reviewed | string_changed

// The wording that the card's text was written for, while its string is `source`.
pub fn Card.wording(self, source: Source) -> Text {
  claim result == @written_for(source)

  if @earlier is some(earlier) and earlier.translation == @text {
    earlier.source
  } else {
    source.text
  }
}

// Whether the card's own text is an old translation.
pub fn Card.is_outdated(self, source: Source) -> Bool {
  claim result == (@written_for(source) != source.text)

  @wording(source) != source.text
}

// The old translation to show, with its wording. It's either the card's own text, or beside it.
pub fn Card.old_translation(self, source: Source) -> Earlier? {
  // Nothing is said to be reworded that reads as it did, and nothing else is hidden.
  claim result == if @earlier?.source == source.text { none } else { @earlier }

  // A text that was written for another wording is always shown as the old translation.
  spec wording = @written_for(source)
  claim if wording != source.text { result?.source == wording and result?.translation == @text }

  earlier = try @earlier
  if earlier.source == source.text { none } else { earlier }
}

// The card once someone has typed `text` in it.
pub fn Card.with_text(self, text: Str) -> Card {
  // A review is of one exact text.
  claim if result.stage.is_approved { result == self }
  claim if not is_blank(text) { result.text == text }
  claim result.earlier == @earlier

  if is_blank(text) { return Card { earlier: @earlier } }
  if text == @text { return self }
  Card { stage: :drafted, text, earlier: @earlier }
}

// Some plain text to find in a translation, and what to put in its place.
pub data Replacement { find: Text, put_in: Text }

// The card once a replacement has been made in it. Unlike typing, that leaves it the same
// translation.
pub fn Card.replaced(self, replacement: Replacement, source: Source, choice: Choice) -> Card {
  claim is_replaced(self, replacement, source, choice, result)

  // No card gains a stage, and no new text is left reviewed unless it passes the checks.
  claim if result.stage.is_approved {
    result.stage == @stage and (result == self or source.accepts(result.text, choice))
  }

  // A translation of an earlier wording never comes to pass for one of today's.
  claim if result.stage != :untranslated and @written_for(source) != source.text {
    result.written_for(source) == @written_for(source)
  }

  text = @text.replace(replacement.find, replacement.put_in)
  if @stage == :untranslated or text == @text { return self }
  if is_blank(text) { return Card { earlier: @earlier } }

  // If the old translation didn't follow, the text would seem to be a new one, for Review all.
  var earlier = @earlier
  if edit earlier is some(kept) and kept.translation == @text { kept.translation = text }

  is_sent_back = @stage.is_approved and not source.accepts(text, choice)
  Card { stage: if is_sent_back { :drafted } else { @stage }, text, earlier }
}

// What a replacement owes to a card.
pub spec fn is_replaced(
  was: Card,
  replacement: Replacement,
  source: Source,
  choice: Choice,
  now: Card,
) -> Bool {
  text = was.text.replace(replacement.find, replacement.put_in)
  if was.stage == :untranslated or text == was.text {
    now == was
  } else if is_blank(text) {
    is_moved(was, :untranslated, now)
  } else {
    now.text == text
      and now.stage == (if source.accepts(text, choice) { was.stage } else { :drafted })
      and if was.earlier is some(earlier) and earlier.translation == was.text {
        now.earlier?.source == earlier.source and now.earlier?.translation == text
      } else {
        now.earlier == was.earlier
      }
  }
}

// Why the card can't move to a stage, or none if it can.
pub fn Card.refusal(self, source: Source, to: Stage, choice: Choice) -> Refusal? {
  claim (result is none) == match to {
    :untranslated => true
    :drafted => not is_blank(@text)
    :reviewed => source.accepts(@text, choice)
    :seen => source.accepts(@text, choice) and @stage.is_approved
  }

  if to == :drafted and is_blank(@text) { return :has_problems([:blank]) }
  if to.is_approved and not source.accepts(@text, choice) {
    return :has_problems(source.problems(@text, choice))
  }

  if to == :seen and not @stage.is_approved { :not_reviewed } else { none }
}

pub fn Card.moved(self, to: Stage) -> Card {
  match to {
    :untranslated => Card { earlier: @earlier }
    :drafted => Card { ..self, stage: to }
    :reviewed | :seen => Card { stage: to, text: @text }
  }
}

// What a move owes to a card. Only Untranslated erases its text, and the old translation stays
// beside it until it's reviewed.
pub spec fn is_moved(was: Card, to: Stage, now: Card) -> Bool {
  now.stage == to
    and (if to == :untranslated { now.text.is_empty() } else { now.text == was.text })
    and (if to is :reviewed | :seen { now.earlier is none } else { now.earlier == was.earlier })
}

// The card once its string has changed from `before` to `after`.
pub fn Card.carried(self, before: Source, after: Source) -> Card {
  claim is_carried(self, before, after, result)

  if @stage == :untranslated { return self }
  if before.text == after.text {
    return if after.fits(@text) { self } else { Card { ..self, stage: :drafted } }
  }

  // After two rewordings, the translator needs the one that the text was written for.
  Card {
    stage: :drafted,
    text: @text,
    earlier: Earlier { source: @wording(before), translation: @text },
  }
}

// What an update owes to a card.
pub spec fn is_carried(was: Card, before: Source, after: Source, now: Card) -> Bool {
  if was.stage == :untranslated {
    now == was
  } else if before.text != after.text {
    now.stage == :drafted
      and now.text == was.text
      and now.earlier?.translation == was.text
      and now.earlier?.source == was.written_for(before)
  } else if after.fits(was.text) {
    now == was
  } else {
    now == Card { ..was, stage: :drafted }
  }
}

// What the claims mean by the wording of a card's text. It's kept apart from Card.wording, which it
// checks.
pub spec fn Card.written_for(self, source: Source) -> Text {
  if @earlier is some(earlier) and earlier.translation == @text {
    earlier.source
  } else {
    source.text
  }
}

// An old translation is never shown beside a wording that its translator didn't see. Once it has
// been reworded, no later update changes what's beside it.
pub proof fn keeps_first_wording(card: Card, first: Source, second: Source, third: Source) {
  require card.stage != :untranslated and card.earlier is none and first.text != second.text

  spec once = card.carried(first, second)
  claim once.earlier == Earlier { source: first.text, translation: card.text }
  claim once.carried(second, third) == once
}
