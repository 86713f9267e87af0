// Lists what a source file changed.
import fields
import extra/data_table
import ../rules/changes { Change, Kind }
import ./game_text { GameText, Rewording }

data Row { position: Int, kind: Kind, label: Text, text: Text }
Row is fields.Fields

pub view KindBadge(kind: Kind) {
  <span class="kind" data-kind={kind}>{kind.title}</span>
}

pub view ChangeCounts(changes: List<Change>) {
  <div class="row change-counts">
    for kind in Kind.all {
      count = changes.count(change => change.kind == kind)
      if count > 0 {
        <span class="kind" data-kind={kind}>"{count} {kind.counted}"</span>
      }
    }
  </div>
}

pub view ChangeTable(changes: List<Change>, guesses: List<Change> = []) {
  live rows = List.filled_by(changes.size, position => {
    change = changes[position]
    Row { position, kind: change.kind, label: change.source.label, text: change.source.text }
  })

  live columns = [
    data_table.column("label", "Label", cell_class: "wrap"),
    data_table.column("kind", "Change", cell_class: "card-top"),
    data_table.column("text", "Text", cell_class: "wrap"),
  ]

  live table = data_table.table(@rows, row => "{row.position}", @columns)

  <data_table.Table table={@table} label="Changes">
    view cell(row, field) {
      change = changes.get(row.position) else return
      match field {
        "label" => <Label change={change}/>
        "kind" => <KindBadge kind={change.kind}/>
        else => <Wording change={change} is_guess={guesses.has(change)}/>
      }
    }
  </data_table.Table>
  if changes.size > 10 { <data_table.Footer table={@table}/> }
}

view Label(change: Change) {
  <span class="label">
    if change.kind == :renamed and change.was is some(was) {
      <span class="muted">"{was.label} → "</span>
    }
    {change.source.label}
  </span>
}

view Wording(change: Change, is_guess: Bool) {
  if change.kind == :reworded and change.was is some(was) {
    <Rewording before={was.text} after={change.source.text}/>
  } else {
    <GameText text={change.source.text}/>
  }
  if change.was is some(was) and change.source.limit is some(limit) and was.limit != limit {
    <small class="muted">"Its limit is now {limit}."</small>
  }
  if is_guess {
    <small class="guess">"A guess, since another string had this text."</small>
  }
}
