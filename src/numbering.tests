import ./samples { Sketch }

test "each table's ids count from 1, in the order of the earliest records" (
  sketches: List<Sketch>,
) {
  data = samples.dataset_of(sketches)
  groups = samples.model_groups(data)
  var expected = List<Row>()
  for record, earliest in groups {
    if record != earliest { continue }
    table = data.records[record].table
    id = expected.count(row => row.table == table) + 1
    expected.push(Row {
      table,
      id,
      sources: samples.ungrouped(data).filter(r => groups[r] == record),
    })
  }

  expect number(data, groups).rows == expected
}
