// Describes what a new source file changed.
import ./pairing { Pairing, can_rename }
import ./source { Source }

pub table Kind | title: Str  | counted: Str {
  added        | "Added"     | "added"
  reworded     | "Reworded"  | "reworded"
  renamed      | "Renamed"   | "renamed"
  removed      | "Removed"   | "removed"
  restored     | "Restored"  | "restored"
  limited      | "New limit" | "with a new limit"
}

// For a removed string, `source` is how it last stood.
pub data Change { kind: Kind, source: Source, was: Source? = none }

// Lists just the strings that changed, in the new file's order, and then those that it left out.
pub fn list(
  before: [Source],
  after: [Source],
  shelved: [Source],
  pairing: Pairing,
) -> List<Change> {
  proved require pairing.has_likely_pairs(before, after) and pairing.pairs_unchanged(before, after)
  claim result == listing(before, after, shelved, pairing)
  claim every i in 0..after.size {
    if pairing.origins[i] is some(j) { is_listed(before[j], after[i], result) }
  }

  // Whatever was paired with what, no change is made up and none is left out.
  claim every change in result { is_true(change, before, after, shelved) }
  claim every source in after { is_old_or_listed(source, before, result) }
  claim every source in before { is_kept_or_listed(source, after, result) }

  // A string that's in both lists is never said to be added, reworded, renamed or removed.
  claim if has_own_labels(before) and has_own_labels(after) {
    every change in result {
      change.kind == :limited or not is_string_in_both(change.source, before, after)
    }
  }

  var changes = List<Change>()
  for i, source in after {
    invariant changes
      == range_list(0, i).flat_map(k => news_of(after[k], before, shelved, pairing.origins[k]))

    if pairing.origins[i] is some(j) {
      kind = kind_of_change(before[j], source) else continue
      changes.push(Change { kind, source, was: before[j] })
    } else {
      is_back = shelved.any(other => other.is_same_string(source))
      changes.push(Change { kind: if is_back { :restored } else { :added }, source })
    }
  }

  spec news = changes
  for j, source in before {
    invariant changes
      == news + range_list(0, j).flat_map(k => removal_of(before[k], pairing.heirs[k]))

    if pairing.heirs[j] is none { changes.push(Change { kind: :removed, source }) }
  }

  changes
}

// The renames that someone should check, since another string had the same text before.
pub fn guesses(changes: [Change], before: [Source]) -> List<Change> {
  // A rename that isn't among them could have come from no other string.
  claim every change in changes {
    change.kind != :renamed or result.has(change) or not has_rival(change, before)
  }

  claim every change in result {
    changes.has(change) and change.kind == :renamed and has_rival(change, before)
  }

  by_text = before.group_by(source => source.text)
  changes.filter(change => {
    twins = by_text.get(change.source.text) else return false
    change.kind == :renamed and twins.any(twin => change.was?.label != twin.label)
  })
}

spec fn has_rival(change: Change, before: [Source]) -> Bool {
  any other in before {
    other.text == change.source.text and change.was?.label != other.label
  }
}

fn kind_of_change(was: Source, now: Source) -> Kind? {
  if was.text != now.text { return :reworded }
  if was.label != now.label { return :renamed }
  if was.limit != now.limit { :limited } else { none }
}

// Each new string has at most one change, in order, and then come the old ones that have no heir.
spec fn listing(
  before: [Source],
  after: [Source],
  shelved: [Source],
  pairing: Pairing,
) -> List<Change> {
  require pairing.has_likely_pairs(before, after)

  range_list(0, after.size).flat_map(i => news_of(after[i], before, shelved, pairing.origins[i]))
    + range_list(0, before.size).flat_map(j => removal_of(before[j], pairing.heirs[j]))
}

spec fn news_of(
  source: Source,
  before: [Source],
  shelved: [Source],
  origin: Size?,
) -> List<Change> {
  if origin is some(j) and before.get(j) is some(was) {
    if was.text != source.text { return [Change { kind: :reworded, source, was }] }
    if was.label != source.label { return [Change { kind: :renamed, source, was }] }
    if was.limit != source.limit { return [Change { kind: :limited, source, was }] }
    return []
  }

  [Change { kind: if has_string(shelved, source) { :restored } else { :added }, source }]
}

spec fn removal_of(source: Source, heir: Size?) -> List<Change> {
  if heir is none { [Change { kind: :removed, source }] } else { [] }
}

// What each kind of change means to someone who reads the list.
spec fn is_true(change: Change, before: [Source], after: [Source], shelved: [Source]) -> Bool {
  now = change.source
  if change.was is some(was) {
    before.has(was) and after.has(now) and match change.kind {
      :reworded => was.label == now.label and was.text != now.text
      :renamed => was.label != now.label and can_rename(was, now, before, after)
      :limited => was.is_same_string(now) and was.limit != now.limit
      else => false
    }
  } else {
    match change.kind {
      :added => after.has(now) and not has_string(shelved, now)
      :restored => after.has(now) and has_string(shelved, now)
      :removed => before.has(now)
      else => false
    }
  }
}

pub spec fn is_listed(was: Source, source: Source, news: [Change]) -> Bool {
  (was.text == source.text or news.has(Change { kind: :reworded, source, was }))
    and (was.label == source.label or news.has(Change { kind: :renamed, source, was }))
}

spec fn is_old_or_listed(now: Source, before: [Source], changes: [Change]) -> Bool {
  (any was in before { was.is_same_string(now) and was.limit == now.limit })
    or any change in changes { change.kind != :removed and change.source == now }
}

spec fn is_kept_or_listed(was: Source, after: [Source], changes: [Change]) -> Bool {
  has_string(after, was) or any change in changes {
    change.was == was or (change.kind == :removed and change.source == was)
  }
}

spec fn is_string_in_both(source: Source, before: [Source], after: [Source]) -> Bool {
  has_string(before, source) and has_string(after, source)
}

spec fn has_own_labels(sources: [Source]) -> Bool {
  every j in 0..sources.size {
    every i in 0..j { sources[i].label != sources[j].label }
  }
}

spec fn has_string(sources: [Source], wanted: Source) -> Bool {
  any source in sources { source.is_same_string(wanted) }
}
