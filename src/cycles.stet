// Finds the cycles of references that the output has, and that neither export had.
import ./dataset { Dataset }
import ./merging { Merged }

// In this column, each of these rows refers to the next, and the last refers to the first.
pub data Cycle { column: Size, rows: List<Size> }

pub fn find_new_cycles(data: Dataset, merged: Merged) -> List<Cycle> {
  var cycles = List<Cycle>(), followed = Set<(Size, Size)>()
  for row, cells in merged.cells {
    for column in 0..cells.size {
      cycle = follow(merged, row, column, edit followed) else continue
      if not was_exported(cycle, data, merged) { cycles.push(cycle) }
    }
  }

  cycles
}

// The row that a cell refers to, if that's in the same table.
fn next_row(merged: Merged, row: Size, column: Size) -> Size? {
  :link(target) = merged.cells[row][column] else return none
  rows = merged.numbering.rows
  if rows[target].table == rows[row].table { target } else { none }
}

// Returns the cycle that a column's references lead to from `start`, unless it has been found
// before. `followed` has the cells whose references have been followed, so that none is twice.
fn follow(merged: Merged, start: Size, column: Size, edit followed: Set<(Size, Size)>) -> Cycle? {
  var path = List<Size>(), row = start
  while next_row(merged, row, column) is some(next) and not followed.has((row, column)) {
    followed.add((row, column))
    path.push(row)
    row = next
  }

  first = try path.find(row)
  Cycle { column, rows: path.split_off(first) }
}

// An export's cycle would have a source of every row. Trying those of the row with the fewest takes
// no more steps than the whole cycle has sources.
fn was_exported(cycle: Cycle, data: Dataset, merged: Merged) -> Bool {
  rows = merged.numbering.rows
  start = cycle.rows.min_by(row => rows[row].sources.size) else panic("a cycle has a row")
  rows[start].sources.any(source => goes_round(source, cycle.column, data, merged))
}

// Whether an old record's references lead through the same rows as its row's do, and come back to
// that very record when they first come back to a row.
fn goes_round(start: Size, column: Size, data: Dataset, merged: Merged) -> Bool {
  row_of = merged.numbering.row_of
  var met = Map<Size, Size>(), record = start
  while not met.has(row_of[record]) {
    :link(target) = data.records[record].cells[column] else return false
    if next_row(merged, row_of[record], column) != row_of[target] { return false }
    met[row_of[record]] = record
    record = target
  }

  met[row_of[record]] == record
}
