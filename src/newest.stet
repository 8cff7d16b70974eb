// Takes the columns that a table lists from the newest of a row's sources.
//
// A source is *barred* from a key's column if that key's "where" covers the earliest source but
// leaves this one out. Deleting a user tends to make that record the newest, but a live user
// mustn't get its email.
import ./combining { is_given }
import ./dataset { Cell, Dataset, Key, Record, is_covered }

// Whether the cells are the plain ones, with the newest value in each listed column, except for a
// blank that's kept. Only the sources that aren't barred from that column count.
pub spec fn are_newest(
  cells: [Cell],
  plain: [Cell],
  data: Dataset,
  sources: [Size],
  row_of: [Size],
) -> Bool {
  cells.size == plain.size and every column, cell in cells {
    is_chosen(cell, plain[column], column, data, sources, row_of)
  }
}

spec fn is_chosen(
  cell: Cell,
  plain: Cell,
  column: Int,
  data: Dataset,
  sources: [Size],
  row_of: [Size],
) -> Bool {
  givers = sources.filter(source => not is_barred(source, column, data, sources))
  sources.first() is some(first)
    and data.records.get(first) is some(earliest)
    and data.tables.get(earliest.table) is some(table)
    and if table.newest is some(newest)
        and table.lists(column)
        and not (table.keeps_blank.get(column) == true and plain.is_blank())
        and (any source in givers { has_value(data, source, column) }) {
          any at, source in givers {
            is_newest(at, data, givers, newest.by, column)
              and is_given(cell, column, data, source, row_of)
          }
        } else {
          cell == plain
        }
}

// Whether some key bars a source from this column.
spec fn is_barred(source: Size, column: Int, data: Dataset, sources: [Size]) -> Bool {
  sources.first() is some(first)
    and data.records.get(first) is some(earliest)
    and data.records.get(source) is some(record)
    and any key in data.tables[earliest.table].keys { bars(key, column, earliest, record) }
}

// Whether the column is among the key's, but its "where" doesn't test it, and that "where" covers
// the earliest record but leaves out the other.
spec fn bars(key: Key, column: Int, earliest: Record, other: Record) -> Bool {
  (any part in key.parts { part.column == column })
    and (every condition in key.conditions { condition.column != column })
    and is_covered(earliest.cells, key)
    and not is_covered(other.cells, key)
}

// Whether the source at this position has a value in the column, is newer than each earlier one
// that has, and is no older than each later one.
pub spec fn is_newest(at: Int, data: Dataset, sources: [Size], by: Size, column: Int) -> Bool {
  sources.get(at) is some(source)
    and has_value(data, source, column)
    and every position, other in sources {
      if has_value(data, other, column) {
        if position < at {
          is_older(data, other, source, by)
        } else {
          not is_older(data, source, other, by)
        }
      }
    }
}

spec fn has_value(data: Dataset, source: Size, column: Int) -> Bool {
  data.records.get(source) is some(record)
    and record.cells.get(column) is some(cell)
    and not cell.is_blank()
}

// A blank is older than any text.
spec fn is_older(data: Dataset, one: Size, other: Size, by: Size) -> Bool {
  text_in(data, other, by) is some(later)
    and if text_in(data, one, by) is some(earlier) { earlier < later }
}

spec fn text_in(data: Dataset, source: Size, column: Size) -> Str? {
  if (try data.records.get(source)).cells.get(column) is some(:text(text)) { text } else { none }
}

// Whether the column is listed and isn't a blank that's kept, and the cell is the value of a source
// that isn't barred.
spec fn may_replace(
  cell: Cell,
  plain: Cell,
  column: Int,
  data: Dataset,
  sources: [Size],
  row_of: [Size],
) -> Bool {
  sources.first() is some(first)
    and data.records.get(first) is some(earliest)
    and data.tables[earliest.table].lists(column)
    and not (data.tables[earliest.table].keeps_blank.get(column) == true and plain.is_blank())
    and not cell.is_blank()
    and any source in sources {
      is_given(cell, column, data, source, row_of) and not is_barred(source, column, data, sources)
    }
}

proof fn chosen_may_replace(
  cell: Cell,
  plain: Cell,
  column: Int,
  data: Dataset,
  sources: [Size],
  row_of: [Size],
) {
  require is_chosen(cell, plain, column, data, sources, row_of)
  claim cell == plain or may_replace(cell, plain, column, data, sources, row_of)
}

// `plain` is what the row would be without `newest`. Links are resolved by `row_of`.
pub fn with_newest(data: Dataset, sources: [Size], row_of: [Size], plain: [Cell]) -> List<Cell> {
  proved require sources.size > 0 and sources[0] < data.records.size
  proved require plain.size == data.table_of(sources[0]).columns.size
  claim are_newest(result, plain, data, sources, row_of)
  claim every column, cell in result {
    cell == plain[column] or may_replace(cell, plain[column], column, data, sources, row_of)
  } by {
    chosen_may_replace(cell, plain[column], column, data, sources, row_of)
  }

  table = data.table_of(sources[0])
  var cells = copy plain
  newest = table.newest else return cells
  barred = find_barred(data, sources)
  for column, is_listed in newest.is_listed {
    invariant cells.size == plain.size and every at, cell in cells {
      if at < column {
        is_chosen(cell, plain[at], at, data, sources, row_of)
      } else {
        cell == plain[at]
      }
    }

    if not is_listed or (table.keeps_blank[column] and plain[column].is_blank()) { continue }
    givers = sources.filter(source => not barred.has((source, column)))
    source = newest_with_value(data, givers, newest.by, column) else continue
    cells[column] = data.records[source].cells[column].resolved(row_of)
  }

  cells
}

// Each source that's barred from some column, with that column.
fn find_barred(data: Dataset, sources: [Size]) -> Set<(Size, Size)> {
  claim every source in sources {
    every column: Size {
      result.has((source, column)) == is_barred(source, column, data, sources)
    }
  }

  (keys, earliest) = (data.table_of(sources[0]).keys, data.records[sources[0]])
  var found = Set<(Size, Size)>()
  for position, key in keys {
    invariant every source in sources {
      every column: Size {
        found.has((source, column))
          == (data.records.get(source) is some(record)
            and any done in 0..position { bars(keys[done], column, earliest, record) })
      }
    }

    if not key.covers(earliest.cells) { continue }
    spec was = found
    for at, source in sources {
      invariant every other: Size {
        every column: Size {
          found.has((other, column))
            == (was.has((other, column))
              or (sources[..at].has(other)
                and data.records.get(other) is some(record)
                and bars(key, column, earliest, record)))
        }
      }

      if key.covers(data.records[source].cells) { continue }
      spec had = found
      for index, part in key.parts {
        invariant every other: Size {
          every column: Size {
            found.has((other, column))
              == (had.has((other, column))
                or (other == source
                  and (any done in 0..index { key.parts[done].column == column })
                  and every condition in key.conditions { condition.column != column }))
          }
        }

        is_tested = key.conditions.any(condition => condition.column == part.column)
        if not is_tested { found.add((source, part.column)) }
      }
    }
  }

  found
}

// On a tie, it's the earlier one.
pub fn newest_with_value(data: Dataset, sources: [Size], by: Size, column: Size) -> Size? {
  claim is_newest_or_none(result, data, sources, by, column)

  var found: Size? = none
  for source in sources {
    cells = data.records[source].cells
    if cells[column].is_blank() { continue }
    if found is some(best) and not is_newer(cells[by], data.records[best].cells[by]) { continue }
    found = source
  }

  found
}

spec fn is_newest_or_none(
  found: Size?,
  data: Dataset,
  sources: [Size],
  by: Size,
  column: Size,
) -> Bool {
  if found is some(newest) {
    any at, source in sources {
      source == newest and is_newest(at, data, sources, by, column)
    }
  } else {
    every source in sources { not has_value(data, source, column) }
  }
}

// Text is compared by its bytes, which in UTF-8 is the order of its code points.
fn is_newer(one: Cell, other: Cell) -> Bool {
  match (one, other) {
    (:text(a), :text(b)) => a > b
    else => one is :text(_)
  }
}
