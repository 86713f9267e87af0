// Warns of the drafts that a returned file would overwrite, and shows each beside its new text.
import fields
import extra/data_table
import ../rules/offers { OverwrittenDraft }
import ./game_text { GameText }
import ./list_table { ListTable }

data Cells { label: Text, draft: Text, translation: Text }
Cells is fields.Fields

fn cells_of(item: OverwrittenDraft) -> Cells {
  Cells { label: label_of(item), draft: item.draft, translation: item.row.translation }
}

// A string that was renamed after its sheet went out has both its labels.
fn label_of(item: OverwrittenDraft) -> Text {
  if item.row.label == item.label { item.label } else { "{item.row.label} → {item.label}" }
}

pub view OverwrittenDrafts(overwritten: List<OverwrittenDraft>) {
  live count = Set.of(overwritten.map(it => it.label)).size
  live columns = [
    data_table.column("label", "Label", cell_class: "wrap"),
    data_table.column("draft", "Draft on the board", cell_class: "wrap"),
    data_table.column("translation", "Replaced by", cell_class: "wrap"),
  ]

  <p class="alert warning" role="alert">
    "This replaces {@count.with_noun("draft", "drafts")} that the translator may not have seen."
  </p>
  <ListTable label="Replaced drafts" items={overwritten} cells_of={cells_of} columns={@columns}>
    view cell(item, field) {
      match field {
        "label" => <span class="label">{label_of(item)}</span>
        "draft" => <GameText text={item.draft}/>
        else => <GameText text={item.row.translation}/>
      }
    }
  </ListTable>
}
