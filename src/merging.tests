import ./dataset { Record }
import ./samples { Sketch }

test "merging the output again finds nothing to merge" (sketches: List<Sketch>) {
  data = samples.dataset_of(sketches)
  merged = merge(data, [])
  var records = List<Record>()
  for position, row in merged.numbering.rows {
    records.push(Record { table: row.table, export: :first, id: "", cells: merged.cells[position] })
  }

  output = Dataset { tables: data.tables, records }
  expect samples.model_groups(output) == samples.ungrouped(output)
}
