part of newest

// Whether the column is listed and isn't a blank that's kept, and the cell is the value of a source
// that isn't barred.
spec fn may_replace(
  cell: Cell,
  plain: Cell,
  column: Int,
  data: Dataset,
  sources: [Size],
  row_of: [Size],
) -> Bool {
  sources.first() is some(first)
    and data.records.get(first) is some(earliest)
    and data.tables[earliest.table].lists(column)
    and not (data.tables[earliest.table].keeps_blank.get(column) == true and plain.is_blank())
    and not cell.is_blank()
    and any source in sources {
      is_given(cell, column, data, source, row_of) and not is_barred(source, column, data, sources)
    }
}

proof fn chosen_may_replace(
  cell: Cell,
  plain: Cell,
  column: Int,
  data: Dataset,
  sources: [Size],
  row_of: [Size],
) {
  require is_chosen(cell, plain, column, data, sources, row_of)
  claim cell == plain or may_replace(cell, plain, column, data, sources, row_of)
}

spec fn is_newest_or_none(
  found: Size?,
  data: Dataset,
  sources: [Size],
  by: Size,
  column: Size,
) -> Bool {
  if found is some(newest) {
    any at, source in sources {
      source == newest and is_newest(at, data, sources, by, column)
    }
  } else {
    every source in sources { not has_value(data, source, column) }
  }
}
