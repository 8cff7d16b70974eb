// Finds the cycles of references that the output has, and that neither export had.
import ./dataset { Dataset }
import ./merging { Merged }

// In this column, each of these rows refers to the next, and the last refers to the first.
pub data Cycle { column: Size, rows: List<Size> }

pub fn find_new_cycles(data: Dataset, merged: Merged) -> List<Cycle> {
  var cycles = List<Cycle>(), last_visits = List<Size?>.filled(merged.cells.size, none)
  for column, starts in referring_rows(merged) {
    for start in starts {
      cycle = follow(merged, start, column, edit last_visits) else continue
      if not was_exported(cycle, data, merged) { cycles.push(cycle) }
    }
  }

  cycles
}

// For each position that a column may have, the rows that refer to their own table there.
fn referring_rows(merged: Merged) -> List<List<Size>> {
  var rows = List<List<Size>>()
  for row, cells in merged.cells {
    for column in 0..cells.size {
      if next_row(merged, row, column) is none { continue }
      rows.grow_to(column + 1, [])
      rows[column].push(row)
    }
  }

  rows
}

// The row that a cell refers to, if that's in the same table.
fn next_row(merged: Merged, row: Size, column: Size) -> Size? {
  :link(target) = merged.cells[row][column] else return none
  rows = merged.numbering.rows
  if rows[target].table == rows[row].table { target } else { none }
}

// Returns the cycle that a column's references lead to from `start`, unless it has been found
// before. `last_visits` has the column in which each row was last visited, so that none is twice.
fn follow(merged: Merged, start: Size, column: Size, edit last_visits: List<Size?>) -> Cycle? {
  var path = List<Size>(), row = start
  while last_visits[row] != column {
    last_visits[row] = column
    path.push(row)
    row = try next_row(merged, row, column)
  }

  first = try path.find(row)
  Cycle { column, rows: path.split_off(first) }
}

// An export's cycle would have a source of every row. Trying those of the row with the fewest takes
// no more steps than the whole cycle has sources.
fn was_exported(cycle: Cycle, data: Dataset, merged: Merged) -> Bool {
  rows = merged.numbering.rows
  start = cycle.rows.min_by(row => rows[row].sources.size) else panic("a cycle has a row")
  rows[start].sources.any(source => goes_round(source, cycle.column, data, merged))
}

// Whether an old record's references lead through the same rows as its row's do, and come back to
// that very record when they first come back to a row.
fn goes_round(start: Size, column: Size, data: Dataset, merged: Merged) -> Bool {
  row_of = merged.numbering.row_of
  var met = Map<Size, Size>(), record = start
  while not met.has(row_of[record]) {
    :link(target) = data.records[record].cells[column] else return false
    if next_row(merged, row_of[record], column) != row_of[target] { return false }
    met[row_of[record]] = record
    record = target
  }

  met[row_of[record]] == record
}
