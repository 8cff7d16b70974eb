// What it means to follow `newest`, from the whole output down to one cell. newest.stet has the
// code that's proved to do so.
//
// A row's *plain* values are those that it would have without `newest`. Its *wanted* values have
// the newest one in each listed column. It gets those, unless they would break a key.
//
// A source is *barred* from a key's column if that key's "where" covers the earliest source but
// leaves this one out. Deleting a user tends to make that record the newest, but a live user
// mustn't get its email.
import ./clashes { are_unique, gives_way_only_in_keys }
import ./combining { covers_source, is_given }
import ./dataset { Cell, Dataset, Key, Record, is_covered, is_part_of, is_tested_by, resolves_to }
import ./numbering { Numbering }

// Whether the cells are the plain ones with the newest value in each listed column. If that would
// break a key, and only then, columns that a key reads may be plain after all.
pub spec fn follow_newest(
  cells: [List<Cell>],
  plain: [List<Cell>],
  data: Dataset,
  numbered: Numbering,
) -> Bool {
  any wanted: List<List<Cell>> {
    are_wanted(wanted, plain, data, numbered)
      and gives_way_only_in_keys(cells, wanted, plain, data, numbered.rows)
      and if are_unique(data, numbered.rows, wanted) { cells == wanted }
  }
}

spec fn are_wanted(
  wanted: [List<Cell>],
  plain: [List<Cell>],
  data: Dataset,
  numbered: Numbering,
) -> Bool {
  wanted.size == numbered.rows.size
    and plain.size == wanted.size
    and every position, row in numbered.rows {
      are_newest(wanted[position], plain[position], data, row.sources, numbered.row_of)
    }
}

// Whether the cells are the plain ones, with the newest value in each listed column, except for a
// blank that's kept. Only the sources that aren't barred from that column count.
pub spec fn are_newest(
  cells: [Cell],
  plain: [Cell],
  data: Dataset,
  sources: [Size],
  row_of: [Size],
) -> Bool {
  cells.size == plain.size and every column, cell in cells {
    is_chosen(cell, plain[column], column, data, sources, row_of)
  }
}

pub spec fn is_chosen(
  cell: Cell,
  plain: Cell,
  column: Int,
  data: Dataset,
  sources: [Size],
  row_of: [Size],
) -> Bool {
  givers = sources.filter(source => not is_barred(source, column, data, sources))
  sources.first() is some(first)
    and data.records.get(first) is some(earliest)
    and data.tables.get(earliest.table) is some(table)
    and if table.newest is some(newest)
        and table.lists(column)
        and not (table.keeps_blank.get(column) == true and plain.is_blank())
        and (any source in givers { has_value(data, source, column) }) {
          any at, source in givers {
            is_newest(at, data, givers, newest.by, column)
              and is_given(cell, column, data, source, row_of)
          }
        } else {
          cell == plain
        }
}

// Whether some key bars a source from this column.
pub spec fn is_barred(source: Size, column: Int, data: Dataset, sources: [Size]) -> Bool {
  sources.first() is some(first)
    and data.records.get(first) is some(earliest)
    and data.records.get(source) is some(record)
    and any key in data.tables[earliest.table].keys { bars(key, column, earliest, record) }
}

// Whether the column is among the key's, but its "where" doesn't test it, and that "where" covers
// the earliest record but leaves out the other.
spec fn bars(key: Key, column: Int, earliest: Record, other: Record) -> Bool {
  is_part_of(column, key)
    and not is_tested_by(column, key)
    and is_covered(earliest.cells, key)
    and not is_covered(other.cells, key)
}

// Whether the source at this position has a value in the column, is newer than each earlier one
// that has, and is no older than each later one.
pub spec fn is_newest(at: Int, data: Dataset, sources: [Size], by: Size, column: Int) -> Bool {
  sources.get(at) is some(source)
    and has_value(data, source, column)
    and every position, other in sources {
      if has_value(data, other, column) {
        if position < at {
          is_older(data, other, source, by)
        } else {
          not is_older(data, source, other, by)
        }
      }
    }
}

pub spec fn has_value(data: Dataset, source: Size, column: Int) -> Bool {
  data.records.get(source) is some(record)
    and record.cells.get(column) is some(cell)
    and not cell.is_blank()
}

// A blank is older than any text.
spec fn is_older(data: Dataset, one: Size, other: Size, by: Size) -> Bool {
  text_in(data, other, by) is some(later)
    and if text_in(data, one, by) is some(earlier) { earlier < later }
}

spec fn text_in(data: Dataset, source: Size, column: Size) -> Str? {
  if (try data.records.get(source)).cells.get(column) is some(:text(text)) { text } else { none }
}

// The last two don't restate the rules above. Each rules out a harm that `newest` could do.

// Whether each of a record's values is among the cells, or else its column is listed and has
// another.
pub spec fn spares_values(cells: [Cell], data: Dataset, record: Size, row_of: [Size]) -> Bool {
  data.records.get(record) is some(earliest) and every column, had in earliest.cells {
    cells.get(column) is some(cell)
      and (had.is_blank()
        or resolves_to(had, cell, row_of)
        or (data.tables[earliest.table].lists(column) and not cell.is_blank()))
  }
}

// Whether each value that the earliest source has in a key's column is still that of a source that
// meets the key's "where", if the earliest does. That leaves out the columns that the "where"
// tests.
pub spec fn stays_in_where(cells: [Cell], data: Dataset, sources: [Size], row_of: [Size]) -> Bool {
  sources.first() is some(first)
    and data.records.get(first) is some(earliest)
    and every key in data.tables[earliest.table].keys {
      every part in key.parts {
        if is_covered(earliest.cells, key)
            and not earliest.cells[part.column].is_blank()
            and not is_tested_by(part.column, key) {
          cells.get(part.column) is some(cell) and any source in sources {
            covers_source(key, data, source) and is_given(cell, part.column, data, source, row_of)
          }
        }
      }
    }
}
