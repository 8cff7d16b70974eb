part of merging

proof fn same_groups_are_settled(data: Dataset, leaders: [Size], row_of: [Size]) {
  require is_settled(data, leaders) and row_of.size == leaders.size
  require every i in 0..leaders.size {
    every j in 0..leaders.size { (row_of[i] == row_of[j]) == (leaders[i] == leaders[j]) }
  }

  claim is_settled(data, row_of)
}

// If two rows had the same key, so would two of their sources, and those would be in the same row.
proof fn inherited_keys_differ(
  data: Dataset,
  numbered: Numbering,
  i: Size,
  j: Size,
  one: [Cell],
  other: [Cell],
  key: Key,
) {
  require numbered.is_valid_for(data) and is_settled(data, numbered.row_of)
  require i < numbered.rows.size and j < numbered.rows.size and i != j
  require numbered.rows[i].table == numbered.rows[j].table
  require numbered.rows[i].table < data.tables.size
    and data.tables[numbered.rows[i].table].keys.has(key)
  require is_inherited(one, key, data, numbered.rows[i].sources, numbered.row_of)
  require is_inherited(other, key, data, numbered.rows[j].sources, numbered.row_of)
  claim not violate(one, other, key)
}
