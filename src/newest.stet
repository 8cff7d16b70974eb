// Takes the columns that a table lists from the newest of a row's sources. newest_rules.stet says
// what that means, and clashes.stet keeps it from breaking a key.
part proofs/newest

import ./clashes { are_unique }
import ./combining { are_plain, come_from, is_given, leave_blanks }
import ./dataset { Cell, Dataset }
import ./newest_rules {
  are_newest, follow_newest, has_value, is_barred, is_chosen, is_newest, spares_values,
  stays_in_where,
}
import ./numbering { Numbering }

// `plain` has the rows as they'd be without `newest`.
pub fn take_newest(
  data: Dataset,
  numbered: Numbering,
  take plain: List<List<Cell>>,
) -> List<List<Cell>> {
  proved require numbered.is_valid_for(data)
  proved require are_unique(data, numbered.rows, plain) and are_plain(plain, data, numbered)
  claim are_unique(data, numbered.rows, result) and follow_newest(result, old plain, data, numbered)
  claim every position, row in numbered.rows {
    come_from(result[position], data, row.sources, numbered.row_of)
  }

  claim every position, row in numbered.rows {
    leave_blanks(result[position], data, row.sources[0])
  }

  claim every position, row in numbered.rows {
    spares_values(result[position], data, row.sources[0], numbered.row_of)
  }

  claim every position, row in numbered.rows {
    stays_in_where(result[position], data, row.sources, numbered.row_of)
  }

  // If no table has `newest`, the rest would copy every row only to change nothing.
  if data.tables.all(table => table.newest is none) { return plain }

  wanted = List<List<Cell>>.filled_by(plain.size, row => {
    with_newest(data, numbered.rows[row].sources, numbered.row_of, plain[row])
  })

  clashes.settle(data, numbered, plain, wanted)
}

// One row's wanted values. Links are resolved by `row_of`.
fn with_newest(data: Dataset, sources: [Size], row_of: [Size], plain: [Cell]) -> List<Cell> {
  proved require sources.size > 0 and sources[0] < data.records.size
  proved require plain.size == data.table_of(sources[0]).columns.size
  claim are_newest(result, plain, data, sources, row_of)
  claim every column, cell in result {
    cell == plain[column] or may_replace(cell, plain[column], column, data, sources, row_of)
  } by {
    chosen_may_replace(cell, plain[column], column, data, sources, row_of)
  }

  table = data.table_of(sources[0])
  var cells = copy plain
  newest = table.newest else return cells
  barred = find_barred(data, sources)
  for column, is_listed in newest.is_listed {
    invariant cells.size == plain.size and every at, cell in cells {
      if at < column {
        is_chosen(cell, plain[at], at, data, sources, row_of)
      } else {
        cell == plain[at]
      }
    }

    if not is_listed or (table.keeps_blank[column] and plain[column].is_blank()) { continue }
    givers = sources.filter(source => not barred.has((source, column)))
    source = newest_with_value(data, givers, newest.by, column) else continue
    cells[column] = data.records[source].cells[column].resolved(row_of)
  }

  cells
}

// Each source that's barred from some column, with that column. They're found once for the whole
// row, since asking every key about every cell is slow in a table with many of both.
fn find_barred(data: Dataset, sources: [Size]) -> Set<(Size, Size)> {
  proved require sources.size > 0
  claim every source in sources {
    every column: Size {
      result.has((source, column)) == is_barred(source, column, data, sources)
    }
  }

  // The earliest source is never barred.
  var found = Set<(Size, Size)>()
  for at in 1..sources.size {
    invariant every source: Size {
      every column: Size {
        found.has((source, column))
          == (sources[..at].has(source) and is_barred(source, column, data, sources))
      }
    }

    spec was = found
    columns = barred_columns(data, sources, sources[at])
    for done, column in columns {
      invariant every pair: (Size, Size) {
        found.has(pair)
          == (was.has(pair) or (pair.0 == sources[at] and columns[..done].has(pair.1)))
      }

      found.add((sources[at], column))
    }
  }

  found
}

// Each key whose "where" covers the earliest source, but not this one, bars it from the columns
// that the "where" doesn't test.
fn barred_columns(data: Dataset, sources: [Size], source: Size) -> List<Size> {
  claim every column: Size {
    result.has(column) == is_barred(source, column, data, sources)
  }

  (earliest, record) = (data.records[sources[0]], data.records[source])
  data.table_of(sources[0]).keys.flat_map(key => {
    if key.covers(record.cells) or not key.covers(earliest.cells) { return [] }
    key.parts.filter_map(part => if key.tests(part.column) { none } else { part.column })
  })
}

// On a tie, it's the earlier one.
pub fn newest_with_value(data: Dataset, sources: [Size], by: Size, column: Size) -> Size? {
  claim is_newest_or_none(result, data, sources, by, column)

  var found: Size? = none
  for source in sources {
    cells = data.records[source].cells
    if cells[column].is_blank() { continue }
    if found is some(best) and not is_newer(cells[by], data.records[best].cells[by]) { continue }
    found = source
  }

  found
}

// Text is compared by its bytes, which in UTF-8 is the order of its code points.
fn is_newer(one: Cell, other: Cell) -> Bool {
  match (one, other) {
    (:text(a), :text(b)) => a > b
    else => one is :text(_)
  }
}
