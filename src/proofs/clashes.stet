part of clashes

// Whether a row is filed under its present values for a key, if it has to be.
spec fn is_filed(
  holders: Map<Signature, Holder>,
  data: Dataset,
  rows: [Row],
  cells: [List<Cell>],
  row: Int,
  key: Int,
) -> Bool {
  if rows.get(row) is some(made)
      and data.tables.get(made.table) is some(table)
      and table.keys.get(key) is some(rule)
      and cells.get(row) is some(values)
      and reads_listed(rule, table)
      and is_complete(values, rule) {
    any signature, holder in holders {
      holder.row == row and is_signature(signature, data, made.table, key, values, groups: none)
    }
  }
}

spec fn is_dealt_with(
  holders: Map<Signature, Holder>,
  clashes: [Clash],
  data: Dataset,
  rows: [Row],
  cells: [List<Cell>],
  row: Int,
  key: Int,
) -> Bool {
  is_filed(holders, data, rows, cells, row, key) or any clash in clashes { clash.row == row }
}

spec fn reads_listed(key: Key, table: Table) -> Bool {
  any column: Size { is_read_by(column, key) and table.lists(column) }
}

proof fn same_values_violate(one: [Cell], other: [Cell], key: Key, values: [Cell]) {
  require has_values(one, key, values, groups: none)
    and has_values(other, key, values, groups: none)
  claim violate(one, other, key)
}

proof fn filed_rows_differ(
  holders: Map<Signature, Holder>,
  data: Dataset,
  rows: [Row],
  cells: [List<Cell>],
  i: Size,
  j: Size,
  key: Size,
) {
  require i < rows.size and j < rows.size and i != j and cells.size == rows.size
  require rows[i].table == rows[j].table and rows[i].table < data.tables.size
  require key < data.tables[rows[i].table].keys.size
  require reads_listed(data.tables[rows[i].table].keys[key], data.tables[rows[i].table])
  require is_filed(holders, data, rows, cells, i, key)
  require is_filed(holders, data, rows, cells, j, key)
  claim not violate(cells[i], cells[j], data.tables[rows[i].table].keys[key])
}

proof fn filed_is_unique(
  holders: Map<Signature, Holder>,
  data: Dataset,
  rows: [Row],
  plain: [List<Cell>],
  cells: [List<Cell>],
) {
  require are_unique(data, rows, plain) and differ_only_where_listed(cells, plain, data, rows)
  require every row: Size {
    every key: Size { is_filed(holders, data, rows, cells, row, key) }
  }

  claim are_unique(data, rows, cells)

  prove every i, one in rows {
    every j, other in rows {
      every at, key in data.tables[one.table].keys {
        if i != j and one.table == other.table { not violate(cells[i], cells[j], key) }
      }
    }
  } by {
    if reads_listed(key, data.tables[one.table]) {
      filed_rows_differ(holders, data, rows, cells, i, j, at)
    }
  }
}
