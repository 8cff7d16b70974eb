// Writes out the merged tables, and the lists that go with them, as CSV.
import csv
import ./dataset { Cell, Dataset }
import ./losses
import ./merging { Merged }

// One table, with its columns in the first export's order.
pub fn table_csv(data: Dataset, merged: Merged, table: Size) -> Text {
  id_column = data.tables[table].id
  var text = "", header = copy data.tables[table].columns
  if id_column is some(id) { header.insert(id.position, id.name) }
  csv.add_exact_row(edit text, header, ',', :lf)

  for position, row in merged.numbering.rows {
    if row.table != table { continue }
    var values = merged.cells[position].map(cell => value_of(cell, merged))
    var nulls = merged.cells[position].map(cell => cell is :null)
    if id_column is some(id) {
      values.insert(id.position, "{row.id}")
      nulls.insert(id.position, false)
    }

    csv.add_row_with_nulls(edit text, values, nulls, ',')
  }

  text
}

// The new id of each old one.
pub fn ids_csv(data: Dataset, merged: Merged) -> Text {
  var text = "table,export,old_id,new_id\n"
  for position, record in data.records {
    table = data.tables[record.table]
    if table.id is none { continue }
    row = merged.numbering.rows[merged.numbering.row_of[position]]
    csv.add_exact_row(edit text, [table.name, record.export.name, record.id, "{row.id}"], ',', :lf)
  }

  text
}

// Each value that lost out, beside the one that was kept. References are shown as new ids.
pub fn lost_csv(data: Dataset, merged: Merged) -> Text {
  var text = "table,new_id,column,kept,lost,lost_from\n"
  for loss in losses.find_losses(data, merged) {
    record = data.records[loss.record]
    table = data.tables[record.table]
    row = merged.numbering.row_of[loss.record]
    kept = value_of(merged.cells[row][loss.column], merged)
    lost = value_of(record.cells[loss.column].resolved(merged.numbering.row_of), merged)
    new_id = "{merged.numbering.rows[row].id}"
    csv.add_exact_row(
      edit text,
      [table.name, new_id, table.columns[loss.column], kept, lost, record.label()],
      ',',
      :lf,
    )
  }

  text
}

// A link has to be resolved to a row already.
fn value_of(cell: Cell, merged: Merged) -> Text {
  match cell {
    :null | :empty => ""
    :text(text) => text
    :link(row) => "{merged.numbering.rows[row].id}"
  }
}
