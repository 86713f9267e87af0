// Warns of the drafts that a returned file would overwrite, and shows each beside its new text.
import fields
import extra/data_table
import ../rules/offers { OverwrittenDraft }
import ./game_text { GameText }

data Row { position: Int, label: Text, draft: Text, translation: Text }
Row is fields.Fields

// A string that was renamed after its sheet went out has both its labels.
fn row_for(position: Int, overwritten: OverwrittenDraft) -> Row {
  (sent, now) = (overwritten.row.label, overwritten.label)
  label: Text = if sent == now { now } else { "{sent} → {now}" }
  Row { position, label, draft: overwritten.draft, translation: overwritten.row.translation }
}

pub view OverwrittenDrafts(overwritten: List<OverwrittenDraft>) {
  live count = Set.of(overwritten.map(it => it.label)).size
  live rows = List.filled_by(overwritten.size, position => row_for(position, overwritten[position]))

  live columns = [
    data_table.column("label", "Label", cell_class: "wrap"),
    data_table.column("draft", "Draft on the board", cell_class: "wrap"),
    data_table.column("translation", "Replaced by", cell_class: "wrap"),
  ]

  live table = data_table.table(@rows, row => "{row.position}", @columns)

  <p class="alert warning" role="alert">
    "This replaces {@count.with_noun("draft", "drafts")} that the translator may not have seen."
  </p>
  <data_table.Table table={@table} label="Replaced drafts">
    view cell(row, field) {
      match field {
        "label" => <span class="label">{row.label}</span>
        "draft" => <GameText text={row.draft}/>
        else => <GameText text={row.translation}/>
      }
    }
  </data_table.Table>
  if overwritten.size > 10 { <data_table.Footer table={@table}/> }
}
