// An entry is a string with its cards in every language.
import json { Json }
import ./card { Card, Earlier, Replacement, Stage, is_carried, is_moved }
import ./source { Source }
import ./styles { Choice, first_three }

// `cards` is keyed by language code. Other files can't write these fields.
pub type Entry { pub readonly source: Source, pub readonly cards: Map<Text, Card> = Map() }

pub Entry is Json {
  version = 3
  fn upgrade(take old: EntryV2) -> Entry {
    claim is_rechecked(Entry { source: old.source, cards: old.cards }, first_three, result)

    Entry { source: old.source, cards: old.cards }.rechecked(first_three)
  }
}

// An entry in an older board or backup, whose reviews were checked for fewer codes.
data EntryV2 { source: Source, cards: Map<Text, Card> = Map() }

pub EntryV2 is Json {
  version = 2

  // Its reviews are checked once, by the next upgrade.
  fn upgrade(take old: EntryV1) -> EntryV2 {
    claim never panics
    claim terminates
    claim result.source == old.source and result.cards == old.cards

    EntryV2 { source: old.source, cards: old.cards }
  }
}

// An older one still, whose reviews weren't checked for stray signs either.
data EntryV1 { source: Source, cards: Map<Text, Card> = Map() }
pub EntryV1 is Json

// The entry once its reviews have been checked for other placeholders.
pub fn Entry.rechecked(self, choice: Choice) -> Entry {
  // Every old entry opens.
  claim never panics
  claim terminates

  claim is_rechecked(self, choice, result) and result.is_sound(choice)

  var cards = copy @cards
  for _, edit card in cards {
    if card.stage.is_approved and not @source.accepts(card.text, choice) { card.stage = :drafted }
  }

  Entry { source: @source, cards }
}

// No translation is lost, and the only cards that move are approved ones that have a problem.
pub spec fn is_rechecked(was: Entry, choice: Choice, now: Entry) -> Bool {
  now.source == was.source and every language: Text {
    card = was.card(language)
    now.cards.has(language) == was.cards.has(language)
      and if card.stage.is_approved and not was.source.accepts(card.text, choice) {
        now.card(language) == Card { ..card, stage: :drafted }
      } else {
        now.card(language) == card
      }
  }
}

pub fn Entry.new(source: Source) -> Entry { Entry { source } }

pub fn Entry.card(self, language: Str) -> Card { @cards.get(language) else Card {} }

// Whether each card that's in Reviewed or Seen in game passes the checks.
pub spec fn Entry.is_sound(self, choice: Choice) -> Bool {
  every _, card in @cards {
    if card.stage.is_approved { @source.accepts(card.text, choice) }
  }
}

pub fn Entry.has_translations(self) -> Bool {
  claim result or every language: Text { @card(language).stage == :untranslated }

  @cards.any((_, card) => card.stage != :untranslated)
}

pub fn Entry.write(edit self, language: Str, text: Str) {
  claim @source == old @source
  claim @card(language) == (old self).card(language).with_text(text)
  claim every other: Text { other == language or @card(other) == (old self).card(other) }

  @cards[language] = @card(language).with_text(text)
}

// Drafts a translation that was written for an earlier wording.
pub fn Entry.write_outdated(edit self, language: Str, earlier: Earlier) {
  claim keeps_other_lanes(old self, self, language)
  claim @card(language) == Card { stage: :drafted, text: earlier.translation, earlier }

  @cards[language] = Card { stage: :drafted, text: earlier.translation, earlier }
}

pub fn Entry.replace(edit self, language: Str, replacement: Replacement, choice: Choice) {
  claim keeps_other_lanes(old self, self, language)
  claim @card(language) == (old self).card(language).replaced(replacement, old @source, choice)

  @cards[language] = @card(language).replaced(replacement, @source, choice)
}

// Fails with a card.Refusal.
pub fn Entry.move(edit self, language: Str, to: Stage, choice: Choice) {
  spec was = (old self).card(language)
  claim succeeds == (was.refusal(old @source, to, choice) is none)
  claim if fails { identical(self, old self) } else { @card(language).stage == to }
  claim if to != :untranslated { @card(language).text == was.text }
  claim if succeeds { is_moved(was, to, @card(language)) }
  claim every other: Text { other == language or @card(other) == (old self).card(other) }
  claim @source == old @source

  if @card(language).refusal(@source, to, choice) is some(refusal) { fail refusal }
  @cards[language] = @card(language).moved(to)
}

// Whether the string is as it was, and so are its cards in every language but this one.
pub spec fn keeps_other_lanes(was: Entry, now: Entry, language: Str) -> Bool {
  now.source == was.source
    and every other: Text { other == language or now.card(other) == was.card(other) }
}

// A translation of an earlier wording is left out, since someone has to look at it first.
pub fn Entry.can_be_reviewed_in_bulk(self, language: Str, choice: Choice) -> Bool {
  claim result
    == (@card(language).stage == :drafted
      and @card(language).written_for(@source) == @source.text
      and @source.accepts(@card(language).text, choice))

  card = @card(language)
  card.stage == :drafted and not card.is_outdated(@source) and @source.accepts(card.text, choice)
}

// The entry once its string has become `source`.
pub fn Entry.carried(self, source: Source) -> Entry {
  claim result.source == source and carries(self, result)
  claim every choice: Choice {
    if @is_sound(choice) { result.is_sound(choice) }
  }

  var cards = Map<Text, Card>()
  for language, card in @cards {
    invariant every code: Text {
      cards.has(code) == (@cards.has(code) and not _rest.has(code))
    }

    invariant every code, now in cards { is_carried(@card(code), @source, source, now) }

    cards[language] = card.carried(@source, source)
  }

  Entry { source, cards }
}

// Whether an update has done right by the cards of `was`, in every language.
pub spec fn carries(was: Entry, now: Entry) -> Bool {
  every language: Text {
    is_carried(was.card(language), was.source, now.source, now.card(language))
  }
}

// Takes the translations of `other` in the languages where this entry has none.
pub fn Entry.fill_from(edit self, other: Entry) {
  claim @source == old @source
  claim every language: Text {
    if (old self).card(language).stage == :untranslated
        and other.card(language).stage != :untranslated {
      is_carried(other.card(language), other.source, @source, @card(language))
    } else {
      @card(language) == (old self).card(language)
    }
  }

  claim every choice: Choice {
    if (old self).is_sound(choice) and other.is_sound(choice) { @is_sound(choice) }
  }

  for language, card in other.cards {
    if @card(language).stage == :untranslated and card.stage != :untranslated {
      @cards[language] = card.carried(other.source, @source)
    }
  }
}

// Whether this is the same string as `other`, with the text of each of its translations.
pub fn Entry.has_all_of(self, other: Entry) -> Bool {
  claim if result {
    @source.label == other.source.label
      and @source.text == other.source.text
      and every language: Text {
        other.card(language).stage == :untranslated
          or @card(language).text == other.card(language).text
      }
  }

  @source.is_same_string(other.source)
    and other.cards.all(
      (language, card) => card.stage == :untranslated or @card(language).text == card.text
    )
}

// The text that goes into the game.
pub fn Entry.exported(self, language: Str) -> Text {
  claim result
    == if @card(language).stage is :reviewed | :seen { @card(language).text } else { @source.text }

  card = @card(language)
  if card.stage.is_approved { card.text } else { @source.text }
}
