// Chooses the values of a record that's made of several.
import ./dataset { Cell, Dataset, Key, resolves_to }

// Starts from the first source, and fills its blanks from the others in turn. The links that it
// returns are resolved by `row_of`.
pub fn combine(data: Dataset, sources: [Size], row_of: [Size]) -> List<Cell> {
  proved require sources.size > 0 and row_of.size == data.records.size
  proved require every source in sources {
    source < data.records.size and data.records[source].table == data.records[sources[0]].table
  }

  claim result.size == data.table_of(sources[0]).columns.size

  // The first source's values win.
  claim every column, cell in data.records[sources[0]].cells {
    cell.is_blank() or resolves_to(cell, result[column], row_of)
  }

  // No value is made up.
  claim come_from(result, data, sources, row_of)

  // Nor is any key pieced together, so a combined record can't collide where its sources didn't.
  claim every key in data.table_of(sources[0]).keys {
    is_inherited(result, key, data, sources, row_of)
  }

  keys = data.table_of(sources[0]).keys
  var cells = resolved_cells(data, sources[0], row_of)
  for source in sources[1..] {
    donor = resolved_cells(data, source, row_of)
    for column in 0..cells.size {
      if can_fill(cells, column, donor, keys) { cells[column] = donor[column] }
    }
  }

  cells
}

// Whether each cell is one that a source has in that column.
pub spec fn come_from(cells: [Cell], data: Dataset, sources: [Size], row_of: [Size]) -> Bool {
  every column, cell in cells {
    any source in sources { is_given(cell, column, data, source, row_of) }
  }
}

spec fn is_given(cell: Cell, column: Int, data: Dataset, source: Size, row_of: [Size]) -> Bool {
  data.records.get(source) is some(record)
    and record.cells.get(column) is some(given)
    and resolves_to(given, cell, row_of)
}

// Whether a key is partly blank, or else has just the values that one of the sources has for it.
pub spec fn is_inherited(
  cells: [Cell],
  key: [Size],
  data: Dataset,
  sources: [Size],
  row_of: [Size],
) -> Bool {
  (any column in key { cells.get(column) is some(cell) and cell.is_blank() })
    or any source in sources {
      every column in key {
        column < cells.size and is_given(cells[column], column, data, source, row_of)
      }
    }
}

fn resolved_cells(data: Dataset, record: Size, row_of: [Size]) -> List<Cell> {
  data.records[record].cells.map(cell => cell.resolved(row_of))
}

fn can_fill(cells: [Cell], column: Size, donor: [Cell], keys: [Key]) -> Bool {
  cells[column].is_blank()
    and not donor[column].is_blank()
    and not keys.any(key => would_invent(key, cells, column, donor))
}

// Whether filling a column would complete a key with values that the donor doesn't have.
fn would_invent(key: Key, cells: [Cell], filled: Size, donor: [Cell]) -> Bool {
  key.has(filled)
    and key.all(column => column == filled or not cells[column].is_blank())
    and key.any(column => column != filled and cells[column] != donor[column])
}
