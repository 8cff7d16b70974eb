part of combining

// Whether the donor's cells are a source's, with their links resolved.
spec fn is_donor(donor: [Cell], data: Dataset, source: Size, row_of: [Size]) -> Bool {
  data.records.get(source) is some(record)
    and donor.size == record.cells.size
    and every column, cell in record.cells { resolves_to(cell, donor[column], row_of) }
}

// Whether the cells are as they were, except for one blank that has been filled and isn't kept.
spec fn is_one_fill(was: [Cell], now: [Cell], filled: Size, table: Table) -> Bool {
  now.size == was.size
    and filled < was.size
    and was[filled].is_blank()
    and not now[filled].is_blank()
    and table.keeps_blank.get(filled) == false
    and every column, cell in was { column == filled or now[column] == cell }
}

spec fn invents(key: Key, cells: [Cell], filled: Size, donor: [Cell]) -> Bool {
  is_part_of(filled, key)
    and is_covered(cells, key)
    and (every part in key.parts {
      part.column == filled or (cells.get(part.column) is some(cell) and part.can_match(cell))
    })
    and (not is_covered(donor, key) or any part in key.parts {
      part.column != filled
        and not (cells.get(part.column) is some(cell)
          and donor.get(part.column) is some(given)
          and are_alike(cell, given, part))
    })
}

spec fn are_alike(one: Cell, other: Cell, part: KeyPart) -> Bool {
  match (one, other) {
    (:text(a), :text(b)) => dataset.texts_match(a, b, part)
    else => one == other or (one.is_blank() and other.is_blank())
  }
}

proof fn inventing_pieces_together(
  key: Key,
  cells: [Cell],
  column: Size,
  donor: [Cell],
  data: Dataset,
  source: Size,
  row_of: [Size],
) {
  require is_donor(donor, data, source, row_of) and cells.size == donor.size
  require data.tables[data.records[source].table].keys.has(key)
  claim invents(key, cells, column, donor)
    == pieces_together(key, column, cells, data, source, row_of)
}

proof fn fill_keeps_inherited(
  was: [Cell],
  now: [Cell],
  filled: Size,
  key: Key,
  at: Size,
  data: Dataset,
  sources: [Size],
  row_of: [Size],
) {
  require at < sources.size and sources[at] < data.records.size
  require data.tables[data.records[sources[at]].table].keys.has(key)
  require was.size == data.records[sources[at]].cells.size
  require is_one_fill(was, now, filled, data.tables[data.records[sources[at]].table])
  require is_given(now[filled], filled, data, sources[at], row_of)
  require not pieces_together(key, filled, was, data, sources[at], row_of)
  require is_inherited(was, key, data, sources, row_of)
  claim is_inherited(now, key, data, sources, row_of)
}
