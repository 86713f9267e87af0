// Lists what a source file changed.
import fields
import extra/data_table
import ../rules/changes { Change, Kind }
import ./badges { KindBadge }
import ./game_text { GameText, Rewording }
import ./list_table { ListTable }

pub view ChangeCounts(changes: List<Change>) {
  <div class="row change-counts">
    for kind in Kind.all {
      count = changes.count(change => change.kind == kind)
      if count > 0 {
        <span class="kind" data-kind={kind}>"{count} {kind.counted}"</span>
      }
    }
  </div>
}

data Cells { label: Text, kind: Kind, text: Text }
Cells is fields.Fields

fn cells_of(change: Change) -> Cells {
  Cells { label: change.source.label, kind: change.kind, text: change.source.text }
}

pub view ChangeTable(changes: List<Change>, guesses: List<Change> = []) {
  live columns = [
    data_table.column("label", "Label", cell_class: "wrap"),
    data_table.column("kind", "Change", cell_class: "card-top"),
    data_table.column("text", "Text", cell_class: "wrap"),
  ]

  <ListTable label="Changes" items={changes} cells_of={cells_of} columns={@columns}>
    view cell(change, field) {
      match field {
        "label" => <Label change={change}/>
        "kind" => <KindBadge kind={change.kind}/>
        else => <Wording change={change} is_guess={guesses.has(change)}/>
      }
    }
  </ListTable>
}

view Label(change: Change) {
  <span class="label">
    if change.kind == :renamed and change.was is some(was) {
      <span class="muted">"{was.label} → "</span>
    }
    {change.source.label}
  </span>
}

view Wording(change: Change, is_guess: Bool) {
  if change.kind == :reworded and change.was is some(was) {
    <Rewording before={was.text} after={change.source.text}/>
  } else {
    <GameText text={change.source.text}/>
  }
  if change.was is some(was) and change.source.limit is some(limit) and was.limit != limit {
    <small class="muted">"Its limit is now {limit}."</small>
  }
  if is_guess {
    <small class="guess">"A guess, since another string had this text."</small>
  }
}
