// Chooses the values of a record that's made of several.
part proofs/combining

import ./dataset {
  Cell, Dataset, Key, KeyPart, Table, is_covered, is_part_of, matches_resolved, resolves_to,
}
import ./numbering { Numbering }

// Starts from the first source, and fills its blanks from the others in turn. The links that it
// returns are resolved by `row_of`.
pub fn combine(data: Dataset, sources: [Size], row_of: [Size]) -> List<Cell> {
  proved require sources.size > 0 and row_of.size == data.records.size
  proved require every source in sources {
    source < data.records.size and data.records[source].table == data.records[sources[0]].table
  }

  claim result.size == data.table_of(sources[0]).columns.size

  // The first source's values win, and the others fill its blanks in order.
  claim follow_precedence(result, data, sources, row_of)

  // A column that's kept blank is never filled, and a blank that stays is the first source's own.
  claim leave_blanks(result, data, sources[0])

  // No value is made up.
  claim come_from(result, data, sources, row_of)

  // Nor is any key pieced together, so a combined record can't collide where its sources didn't.
  claim every key in data.table_of(sources[0]).keys {
    is_inherited(result, key, data, sources, row_of)
  }

  table = data.table_of(sources[0])
  var cells = resolved_cells(data, sources[0], row_of)
  for at in 1..sources.size {
    invariant every done in 0..at { has_had_turn(done, cells, data, sources, row_of) }
    invariant come_from(cells, data, sources[..at], row_of)
    invariant every key in table.keys { is_inherited(cells, key, data, sources, row_of) }

    donor = resolved_cells(data, sources[at], row_of)
    for column in 0..cells.size {
      invariant every done in 0..at { has_had_turn(done, cells, data, sources, row_of) }
      invariant every done in 0..column { has_had_turn_in(done, at, cells, data, sources, row_of) }

      prove every key in table.keys {
        invents(key, cells, column, donor)
          == pieces_together(key, column, cells, data, sources[at], row_of)
      } by {
        inventing_pieces_together(key, cells, column, donor, data, sources[at], row_of)
      }

      if not can_fill(cells, column, donor, table) { continue }

      spec was = cells
      cells[column] = donor[column]

      // If that completed a key, it's the donor's. Any other key is as it was.
      prove every key in table.keys { is_inherited(cells, key, data, sources, row_of) } by {
        fill_keeps_inherited(was, cells, column, key, at, data, sources, row_of)
      }
    }
  }

  cells
}

// Whether each row has its earliest source's values, with its blanks filled from the later ones.
// Those are its *plain* values, which it would keep if there were no `newest`.
pub spec fn are_plain(plain: [List<Cell>], data: Dataset, numbered: Numbering) -> Bool {
  plain.size == numbered.rows.size and every position, row in numbered.rows {
    follow_precedence(plain[position], data, row.sources, numbered.row_of)
      and leave_blanks(plain[position], data, row.sources[0])
      and come_from(plain[position], data, row.sources, numbered.row_of)
      and plain[position].size == data.tables[row.table].columns.size
  }
}

// Whether the cells have all of the first source's values, and each later source has had its turn.
pub spec fn follow_precedence(
  cells: [Cell],
  data: Dataset,
  sources: [Size],
  row_of: [Size],
) -> Bool {
  sources.size > 0
    and keeps_values_of(sources[0], cells, data, row_of)
    and every at in 0..sources.size { has_had_turn(at, cells, data, sources, row_of) }
}

// Whether every value that a record has is among the cells.
spec fn keeps_values_of(record: Size, cells: [Cell], data: Dataset, row_of: [Size]) -> Bool {
  record < data.records.size and every column, cell in data.records[record].cells {
    cell.is_blank() or (column < cells.size and resolves_to(cell, cells[column], row_of))
  }
}

// Whether none of the values of the source at this position was skipped for a blank or for a
// later source's, except in a column that's kept blank or so as not to piece a key together.
spec fn has_had_turn(
  at: Int,
  cells: [Cell],
  data: Dataset,
  sources: [Size],
  row_of: [Size],
) -> Bool {
  every column in 0..cells.size { has_had_turn_in(column, at, cells, data, sources, row_of) }
}

spec fn has_had_turn_in(
  column: Int,
  at: Int,
  cells: [Cell],
  data: Dataset,
  sources: [Size],
  row_of: [Size],
) -> Bool {
  sources.get(at) is some(source)
    and data.records.get(source) is some(record)
    and record.cells.get(column) is some(offered)
    and cells.get(column) is some(kept)
    and (offered.is_blank()
      or data.tables[record.table].keeps_blank[column]
      or (not kept.is_blank()
        and any earlier in 0..=at { is_given(kept, column, data, sources[earlier], row_of) })
      or any key in data.tables[record.table].keys {
        pieces_together(key, column, cells, data, source, row_of)
      })
}

// Whether a value in this column would give the cells a whole key, which the source doesn't have:
// either the key leaves it out, or they differ in another of its columns.
spec fn pieces_together(
  key: Key,
  column: Int,
  cells: [Cell],
  data: Dataset,
  source: Size,
  row_of: [Size],
) -> Bool {
  is_part_of(column, key)
    and is_covered(cells, key)
    and (every part in key.parts {
      part.column == column
        or (cells.get(part.column) is some(cell) and (part.blanks_match or not cell.is_blank()))
    })
    and (not covers_source(key, data, source) or any part in key.parts {
      part.column != column and not match_source(cells, part, data, source, row_of)
    })
}

pub spec fn covers_source(key: Key, data: Dataset, source: Size) -> Bool {
  data.records.get(source) is some(record) and is_covered(record.cells, key)
}

// Whether each of a record's blanks is among the cells just as it was, or else has been filled with
// a value in a column that isn't kept blank.
pub spec fn leave_blanks(cells: [Cell], data: Dataset, record: Size) -> Bool {
  data.records.get(record) is some(earliest) and every column, had in earliest.cells {
    if had.is_blank() {
      cells.get(column) is some(cell)
        and (cell == had
          or not (cell.is_blank() or data.tables[earliest.table].keeps_blank[column]))
    }
  }
}

// Whether each cell is one that a source has in that column.
pub spec fn come_from(cells: [Cell], data: Dataset, sources: [Size], row_of: [Size]) -> Bool {
  every column, cell in cells {
    any source in sources { is_given(cell, column, data, source, row_of) }
  }
}

pub spec fn is_given(cell: Cell, column: Int, data: Dataset, source: Size, row_of: [Size]) -> Bool {
  data.records.get(source) is some(record)
    and record.cells.get(column) is some(given)
    and resolves_to(given, cell, row_of)
}

// Whether the cells match a source's in one part of a key.
spec fn match_source(
  cells: [Cell],
  part: KeyPart,
  data: Dataset,
  source: Size,
  row_of: [Size],
) -> Bool {
  data.records.get(source) is some(record)
    and record.cells.get(part.column) is some(given)
    and cells.get(part.column) is some(cell)
    and matches_resolved(given, cell, part, row_of)
}

// Whether the cells could collide with nothing by this key, or else one of the sources has that key
// too.
pub spec fn is_inherited(
  cells: [Cell],
  key: Key,
  data: Dataset,
  sources: [Size],
  row_of: [Size],
) -> Bool {
  not is_covered(cells, key)
    or (any part in key.parts {
      cells.get(part.column) is some(cell) and cell.is_blank() and not part.blanks_match
    })
    or any source in sources {
      covers_source(key, data, source)
        and every part in key.parts { match_source(cells, part, data, source, row_of) }
    }
}

fn resolved_cells(data: Dataset, record: Size, row_of: [Size]) -> List<Cell> {
  claim is_donor(result, data, record, row_of)

  data.records[record].cells.map(cell => cell.resolved(row_of))
}

fn can_fill(cells: [Cell], column: Size, donor: [Cell], table: Table) -> Bool {
  cells[column].is_blank()
    and not donor[column].is_blank()
    and not table.keeps_blank[column]
    and not table.keys.any(key => would_invent(key, cells, column, donor))
}

// Whether filling a column would complete a key that the donor doesn't have.
fn would_invent(key: Key, cells: [Cell], filled: Size, donor: [Cell]) -> Bool {
  claim result == invents(key, cells, filled, donor)

  key.has_part(filled)
    and key.covers(cells)
    and key.parts.all(part => part.column == filled or part.can_match(cells[part.column]))
    and (not key.covers(donor) or key.parts.any(part => {
      part.column != filled
        and part.compared(cells[part.column]) != part.compared(donor[part.column])
    }))
}
