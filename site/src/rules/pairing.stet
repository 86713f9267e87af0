// Works out which string of the old list each string of the new list used to be.
import ./source { Source, is_blank }

// What a string is matched by. A blank text says nothing of which string it is, so if its label is
// in both lists, it's tied to that label and makes no rename.
data Key { label: Text, text: Text, is_tied: Bool }

fn keys(list: [Source], other: [Source]) -> List<Key> {
  claim result.size == list.size
  claim every i in 0..list.size {
    stays = any source in other { source.label == list[i].label }
    result[i]
      == Key { label: list[i].label, text: list[i].text, is_tied: is_blank(list[i].text) and stays }
  }

  list.map(source => Key {
    label: source.label,
    text: source.text,
    is_tied: is_blank(source.text) and other.any(it => it.label == source.label),
  })
}

// The ways that two strings can match. Text counts for more than a label, so that when numbered
// lines shift by one, each translation follows its own line.
table Match   | closeness: Int {
  unrelated   | 0
  same_label  | 1
  same_text   | 2
  same_string | 3
}

fn match_of(a: Key, b: Key) -> Match {
  if a.label == b.label {
    return if a.text == b.text { :same_string } else { :same_label }
  }

  if a.text == b.text and not a.is_tied and not b.is_tied { :same_text } else { :unrelated }
}

// `origins` has each new string's place in the old list, and `heirs` is the reverse.
pub data Pairing { origins: List<Size?>, heirs: List<Size?> }

pub fn pair(before: [Source], after: [Source]) -> Pairing {
  claim result.is_settled(keys(before, after), keys(after, before), :same_label)
  claim result.has_likely_pairs(before, after) and result.pairs_unchanged(before, after)
  claim every i in 0..after.size {
    every j in 0..before.size {
      not result.misses_rewording(keys(before, after), keys(after, before), j, i)
    }
  }

  (old_keys, new_keys) = (keys(before, after), keys(after, before))
  var pairing = Pairing {
    origins: List.filled(after.size, none),
    heirs: List.filled(before.size, none),
  }

  pairing.add_pairs(old_keys, new_keys, :same_string)
  pairing.add_clear_renames(old_keys, new_keys)
  pairing.add_pairs(old_keys, new_keys, :same_text)
  pairing.add_rewordings(old_keys, new_keys)
  pairing
}

// Each string has at most one partner, which has its label or could be a rename of it.
pub spec fn Pairing.has_likely_pairs(self, before: [Source], after: [Source]) -> Bool {
  @origins.size == after.size
    and @heirs.size == before.size
    and (every i in 0..after.size {
      if @origins[i] is some(j) {
        j < before.size
          and @heirs[j] == i
          and (before[j].label == after[i].label or can_rename(before[j], after[i], before, after))
      }
    })
    and (every j in 0..before.size {
      if @heirs[j] is some(i) { i < after.size and @origins[i] == j }
    })
}

pub spec fn can_rename(was: Source, now: Source, before: [Source], after: [Source]) -> Bool {
  has_label_that_stays = (any source in after { source.label == was.label })
    or (any source in before { source.label == now.label })
  was.text == now.text and not (is_blank(now.text) and has_label_that_stays)
}

// A string that's in both lists is paired with itself, or with a repeat of itself.
pub spec fn Pairing.pairs_unchanged(self, before: [Source], after: [Source]) -> Bool {
  every i in 0..after.size {
    every j in 0..before.size {
      not before[j].is_same_string(after[i])
        or (@origins[i] is some(k) and before[k].is_same_string(after[i]))
        or (@heirs[j] is some(k) and before[j].is_same_string(after[k]))
    }
  }
}

// Each string has at most one partner, which matches it at least as closely as `least`.
spec fn Pairing.is_one_to_one(self, before: [Key], after: [Key], least: Match) -> Bool {
  @origins.size == after.size
    and @heirs.size == before.size
    and (every i in 0..after.size {
      if @origins[i] is some(j) {
        j < before.size
          and @heirs[j] == i
          and match_of(before[j], after[i]).closeness >= least.closeness
      }
    })
    and (every j in 0..before.size {
      if @heirs[j] is some(i) { i < after.size and @origins[i] == j }
    })
}

// No two strings that are at least this close are closer to each other than to their partners.
spec fn Pairing.is_settled(self, before: [Key], after: [Key], least: Match) -> Bool {
  @is_one_to_one(before, after, least) and @has_no_better_pair(before, after, least)
}

spec fn Pairing.has_no_better_pair(self, before: [Key], after: [Key], least: Match) -> Bool {
  every i in 0..after.size { @has_no_better_origin(before, after, i, least) }
}

// The strings that match more closely than this have been paired already.
spec fn Pairing.is_done_above(self, before: [Key], after: [Key], level: Match) -> Bool {
  every closer: Match {
    closer.closeness <= level.closeness or @has_no_better_pair(before, after, closer)
  }
}

spec fn Pairing.has_no_better_origin(
  self,
  before: [Key],
  after: [Key],
  i: Int,
  least: Match,
) -> Bool {
  every j in 0..before.size {
    close = match_of(before[j], after[i]).closeness
    close < least.closeness
      or (@origins[i] is some(k) and match_of(before[k], after[i]).closeness >= close)
      or (@heirs[j] is some(k) and match_of(before[j], after[k]).closeness >= close)
  }
}

// Whether a label's text changed and that wasn't taken as a rewording, though a string with its old
// text is left as removed and one with its new text as added.
spec fn Pairing.misses_rewording(self, before: [Key], after: [Key], j: Int, i: Int) -> Bool {
  (was, now) = (before[j], after[i])
  was.label == now.label
    and not (@origins[i] is some(k) and before[k].label == now.label)
    and not (@heirs[j] is some(k) and after[k].label == was.label)
    and (any k in 0..before.size { @heirs[k] is none and can_stand_in(before[k], was) })
    and (any k in 0..after.size { @origins[k] is none and can_stand_in(after[k], now) })
}

// Whether `twin` could take the place of `key` in a rename.
spec fn can_stand_in(twin: Key, key: Key) -> Bool {
  twin.text == key.text and (key.is_tied or not twin.is_tied)
}

// Pairs the strings that are still free and match in this way.
fn Pairing.add_pairs(edit self, before: [Key], after: [Key], wanted: Match) {
  proved require @is_one_to_one(before, after, wanted)
  proved require @is_done_above(before, after, wanted)
  claim @is_settled(before, after, wanted)

  for i, source in after {
    invariant @is_one_to_one(before, after, wanted)
    invariant @is_done_above(before, after, wanted)
    invariant every k in 0..i { @has_no_better_origin(before, after, k, wanted) }

    if @origins[i] is none and best_match(before, @heirs, source, wanted) is some(j) {
      @origins[i] = j
      @heirs[j] = i
    }
  }
}

// Pairs the renames that are each other's best guess, so that a worse one can't get there first.
fn Pairing.add_clear_renames(edit self, before: [Key], after: [Key]) {
  proved require @is_settled(before, after, :same_string)
  claim @is_one_to_one(before, after, :same_text)
    and @has_no_better_pair(before, after, :same_string)

  for i, source in after {
    if @origins[i] is none
        and best_match(before, @heirs, source, :same_text) is some(j)
        and best_match(after, @origins, before[j], :same_text) == i {
      @origins[i] = j
      @heirs[j] = i
    }
  }
}

fn Pairing.add_rewordings(edit self, before: [Key], after: [Key]) {
  proved require @is_settled(before, after, :same_text)
  claim @is_settled(before, after, :same_label)
  claim every i in 0..after.size {
    every j in 0..before.size { not @misses_rewording(before, after, j, i) }
  }

  for i, now in after {
    // No rewording is made at the cost of a rename.
    invariant @is_one_to_one(before, after, :same_label)
      and @has_no_better_pair(before, after, :same_text)
    invariant every k in 0..i {
      every j in 0..before.size { not @misses_rewording(before, after, j, k) }
    }

    if @origins[i] is some(k) and before[k].label == now.label { continue }
    for j, was in before {
      invariant every k in 0..i {
        every other in 0..before.size { not @misses_rewording(before, after, other, k) }
      }

      invariant every other in 0..j { not @misses_rewording(before, after, other, i) }

      if was.label == now.label { @try_rewording(before, after, j, i) }
    }
  }
}

// Pairs two strings that have the same label. If either has been taken for a rename, a free string
// with its text has to be there to take its place.
fn Pairing.try_rewording(edit self, before: [Key], after: [Key], j: Size, i: Size) {
  proved require j < before.size and i < after.size and before[j].label == after[i].label
  proved require @is_one_to_one(before, after, :same_label)
    and @has_no_better_pair(before, after, :same_text)
  claim @is_one_to_one(before, after, :same_label)
    and @has_no_better_pair(before, after, :same_text)
  claim not @misses_rewording(before, after, j, i)
  claim every new in 0..after.size {
    every k in 0..before.size {
      (old self).misses_rewording(before, after, k, new)
        or not @misses_rewording(before, after, k, new)
    }
  }

  (heir, origin) = (@heirs[j], @origins[i])
  var old_twin = j, new_twin = i
  if heir is some(k) {
    if after[k].label == before[j].label { return }
    old_twin = best_match(before, @heirs, after[k], :same_text) else return
  }

  if origin is some(k) {
    if before[k].label == after[i].label { return }
    new_twin = best_match(after, @origins, before[k], :same_text) else return
  }

  @heirs[old_twin] = heir
  @origins[new_twin] = origin
  if heir is some(k) { @origins[k] = old_twin }
  if origin is some(k) { @heirs[k] = new_twin }
  @origins[i] = j
  @heirs[j] = i
}

// Several strings may have the same text but different translations, as "Back" does on a button and
// on a piece of armor. Then the one whose label is most alike is the best guess.
fn best_match(others: [Key], partners: [Size?], source: Key, wanted: Match) -> Size? {
  proved require partners.size == others.size
  claim if result is some(j) {
    j < others.size and partners[j] is none and match_of(others[j], source) == wanted
  } else {
    every j in 0..others.size {
      partners[j] is not none or match_of(others[j], source) != wanted
    }
  }

  var best: Size? = none, best_likeness = 0
  for j, candidate in others {
    if partners[j] is not none or match_of(candidate, source) != wanted { continue }
    if candidate.label == source.label { return j }
    likeness = label_likeness(candidate.label, source.label)
    if best is none or likeness > best_likeness { (best, best_likeness) = (j, likeness) }
  }

  best
}

const digits = ascii_set("0123456789")

// How much two labels share at their ends. Part of a number doesn't count, or line 10 would be more
// like line 11 than like line 9.
fn label_likeness(a: Str, b: Str) -> Int {
  var start = a.common_prefix(b), end = a.common_suffix(b)
  if is_digit_at(a, start.size) or is_digit_at(b, start.size) {
    start = start.trim_end_chars(digits)
  }

  if is_digit_at(a, a.size - end.size - 1) or is_digit_at(b, b.size - end.size - 1) {
    end = end.trim_start_chars(digits)
  }

  start.size + end.size
}

fn is_digit_at(label: Str, at: Int) -> Bool { label.get(at) is some(byte) and digits.has(byte) }
