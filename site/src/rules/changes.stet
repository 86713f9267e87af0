// Describes what a new source file changed.
import ./pairing { Pairing }
import ./source { Source }

pub table Kind | title: Str  | counted: Str {
  added        | "Added"     | "added"
  reworded     | "Reworded"  | "reworded"
  renamed      | "Renamed"   | "renamed"
  removed      | "Removed"   | "removed"
  restored     | "Restored"  | "restored"
  limited      | "New limit" | "with a new limit"
}

// For a removed string, `source` is how it last stood.
pub data Change { kind: Kind, source: Source, was: Source? = none }

// Lists just the strings that changed, in the new file's order, and then those that it left out.
pub fn list(
  before: [Source],
  after: [Source],
  shelved: [Source],
  pairing: Pairing,
) -> List<Change> {
  var changes = List<Change>()
  for i, source in after {
    if pairing.origins[i] is some(j) {
      kind = kind_of_change(before[j], source) else continue
      changes.push(Change { kind, source, was: before[j] })
    } else {
      is_back = shelved.any(other => other.is_same_string(source))
      changes.push(Change { kind: if is_back { :restored } else { :added }, source })
    }
  }

  for j, source in before {
    if pairing.heirs[j] is none { changes.push(Change { kind: :removed, source }) }
  }

  changes
}

fn kind_of_change(was: Source, now: Source) -> Kind? {
  if was.text != now.text { return :reworded }
  if was.label != now.label { return :renamed }
  if was.limit != now.limit { :limited } else { none }
}
