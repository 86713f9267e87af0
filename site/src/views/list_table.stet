// A table that has a row for each item of a list, as the previews do.
import fields
import extra/data_table { Column }

// A longer list has a footer, to go through its pages.
const most_without_footer = 10

// Two items may be alike, so a row is known by its position.
data Row<Cells> { position: Int, cells: Cells }
Row<Cells: fields.Fields> is fields.Fields

const prefix = "cells."

// `cells_of` gives what an item is sorted by, with a field for each column. `cell` draws it.
pub view ListTable<Item: Copy + Owned, Cells: fields.Fields + Copy + Owned>(
  label: Str,
  items: List<Item>,
  cells_of: fn(Item) -> Cells,
  columns: List<Column>,
  cell: view(Item, Text),
) {
  live rows =
    List.filled_by(items.size, position => Row { position, cells: cells_of(items[position]) })
  live row_columns = columns.map(column => Column { ..column, field: prefix + column.field })
  live table = data_table.table(@rows, row => "{row.position}", @row_columns)

  <data_table.Table table={@table} label={label}>
    view cell(row, field) {
      item = items.get(row.position) else return
      cell(item, field.trim_prefix(prefix))
    }
  </data_table.Table>
  if items.size > most_without_footer { <data_table.Footer table={@table}/> }
}
