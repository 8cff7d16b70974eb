// Finds the cycles of references that the output has, and that neither export had.
part proofs/cycles

import ./dataset { Dataset }
import ./merging { Merged }

// In this column, each of these rows refers to the next, and the last refers to the first.
pub data Cycle { column: Size, rows: List<Size> }

// Whether a row refers to the target in this column, and both are in one table.
spec fn refers_to(row: Size, target: Size, column: Size, merged: Merged) -> Bool {
  merged.cells.get(row) is some(cells)
    and cells.get(column) is some(:link(linked))
    and linked == target
    and merged.numbering.rows.get(row) is some(from)
    and merged.numbering.rows.get(target) is some(to)
    and from.table == to.table
}

pub spec fn is_cycle(cycle: Cycle, merged: Merged) -> Bool {
  rows = cycle.rows
  rows.size > 0
    and refers_to(rows[rows.size - 1], rows[0], cycle.column, merged)
    and every at in 1..rows.size { refers_to(rows[at - 1], rows[at], cycle.column, merged) }
}

// Whether `records` has one old record for each of the cycle's rows, and those refer to each other
// just as their rows do. They're all in one export, since no reference leaves its own.
spec fn is_same_cycle(
  records: Map<Size, Size>,
  cycle: Cycle,
  data: Dataset,
  merged: Merged,
) -> Bool {
  every row in cycle.rows {
    records.get(row) is some(record)
      and merged.numbering.row_of.get(record) == row
      and mirrored_target(record, cycle.column, data, merged) is some(target)
      and records.get(merged.numbering.row_of[target]) == target
  }
}

// The record that an old one refers to, if the row of one also refers to the row of the other.
spec fn mirrored_target(record: Size, column: Size, data: Dataset, merged: Merged) -> Size? {
  :link(target) = try (try data.records.get(record)).cells.get(column) else return none
  (from, to) = (try merged.numbering.row_of.get(record), try merged.numbering.row_of.get(target))
  if refers_to(from, to, column, merged) { target } else { none }
}

spec fn is_exported(cycle: Cycle, data: Dataset, merged: Merged) -> Bool {
  any records: Map<Size, Size> { is_same_cycle(records, cycle, data, merged) }
}

pub spec fn is_new_cycle(cycle: Cycle, data: Dataset, merged: Merged) -> Bool {
  is_cycle(cycle, merged) and not is_exported(cycle, data, merged)
}

pub spec fn lists(cycles: [Cycle], row: Size, column: Size) -> Bool {
  any cycle in cycles { cycle.column == column and cycle.rows.has(row) }
}

// Whether no cell is on two of the cycles, or twice on one.
spec fn are_apart(cycles: [Cycle]) -> Bool {
  every j, later in cycles {
    are_distinct(later.rows) and every i in 0..j {
      cycles[i].column != later.column or every row in later.rows { not cycles[i].rows.has(row) }
    }
  }
}

spec fn are_distinct(rows: [Size]) -> Bool {
  every j in 0..rows.size {
    every i in 0..j { rows[i] != rows[j] }
  }
}

pub fn find_new_cycles(data: Dataset, merged: Merged) -> List<Cycle> {
  proved require merged.numbering.is_valid_for(data)

  // Every new cycle is listed, and no other.
  claim every cycle in result { is_new_cycle(cycle, data, merged) }
  claim every cycle: Cycle {
    if is_new_cycle(cycle, data, merged) {
      every row in cycle.rows { lists(result, row, cycle.column) }
    }
  }

  // None is listed twice, and none goes round twice.
  claim are_apart(result)

  var cycles = List<Cycle>(), last_visits = List<Size?>.filled(merged.cells.size, none)
  referring = referring_rows(merged)
  for column, starts in referring {
    for at, start in starts {
      invariant every visit in last_visits {
        if visit is some(earlier) { earlier <= column }
      }

      invariant every cycle in cycles { is_new_cycle(cycle, data, merged) }
      invariant every cycle: Cycle {
        if cycle.column < column and is_new_cycle(cycle, data, merged) { is_listed(cycle, cycles) }
      }

      invariant are_apart(cycles)
      invariant every cycle in cycles {
        cycle.column < column
          or (cycle.column == column
            and every row in cycle.rows { has_visit(last_visits, row, column) })
      }

      invariant every done in 0..at { has_visit(last_visits, starts[done], column) }
      invariant every cycle: Cycle {
        if cycle.column == column
            and is_new_cycle(cycle, data, merged)
            and is_visited(cycle, last_visits) {
          is_listed(cycle, cycles)
        }
      }

      cycle = follow(merged, start, column, edit last_visits) else continue
      prove every other: Cycle {
        if other.column == column
            and is_within(other, cycle.rows)
            and is_exported(cycle, data, merged) {
          is_exported(other, data, merged)
        }
      } by {
        exported_in_any_order(cycle, other, data, merged)
      }

      if not was_exported(cycle, data, merged) { cycles.push(cycle) }
    }
  }

  cycles
}

// For each position that a column may have, the rows that refer to their own table there.
fn referring_rows(merged: Merged) -> List<List<Size>> {
  claim every row: Size {
    every target: Size {
      every column: Size {
        if refers_to(row, target, column, merged) {
          column < result.size and result[column].has(row)
        }
      }
    }
  }

  var rows = List<List<Size>>()
  for row, cells in merged.cells {
    for column in 0..cells.size {
      invariant every from: Size {
        every target: Size {
          every at: Size {
            if (from < row or (from == row and at < column))
                and refers_to(from, target, at, merged) {
              at < rows.size and rows[at].has(from)
            }
          }
        }
      }

      if next_row(merged, row, column) is none { continue }
      rows.grow_to(column + 1, [])
      rows[column].push(row)
    }
  }

  rows
}

// The row that a cell refers to, if that's in the same table.
fn next_row(merged: Merged, row: Size, column: Size) -> Size? {
  claim every target: Size { (result == target) == refers_to(row, target, column, merged) }

  :link(target) = merged.cells[row][column] else return none
  rows = merged.numbering.rows
  if rows[target].table == rows[row].table { target } else { none }
}

// Returns the cycle that a column's references lead to from `start`, unless it has been found
// before. `last_visits` has the column in which each row was last visited, so that none is twice.
fn follow(merged: Merged, start: Size, column: Size, edit last_visits: List<Size?>) -> Cycle? {
  proved require is_closed(last_visits, column, merged)
  claim is_closed(last_visits, column, merged)
  claim last_visits.size == (old last_visits).size and has_visit(last_visits, start, column)
  claim every row, visit in last_visits { visit == column or visit == (old last_visits)[row] }
  claim if result is some(found) { found.column == column and is_cycle(found, merged) }
  claim if result is some(found) {
    are_distinct(found.rows) and every row in found.rows {
      has_visit(last_visits, row, column) and not has_visit(old last_visits, row, column)
    }
  }

  claim every cycle: Cycle {
    if cycle.column == column
        and is_cycle(cycle, merged)
        and is_visited(cycle, last_visits)
        and not is_visited(cycle, old last_visits) {
      result is some(found) and is_within(cycle, found.rows) and is_within(found, cycle.rows)
    }
  }

  var path = List<Size>(), row = start
  while last_visits[row] != column {
    invariant every other, visit in last_visits {
      visit == if path.has(other) { some(column) } else { (old last_visits)[other] }
    }

    invariant every other in path {
      other < last_visits.size and not has_visit(old last_visits, other, column)
    }

    invariant if path.size == 0 {
      row == start
    } else {
      path[0] == start and refers_to(path[path.size - 1], row, column, merged)
    }

    invariant every at in 1..path.size { refers_to(path[at - 1], path[at], column, merged) }

    // A path that has met a cycle stays on it, so it can only end by closing that cycle.
    invariant every cycle: Cycle {
      if cycle.column == column
          and is_cycle(cycle, merged)
          and (any other in path { cycle.rows.has(other) }) {
        cycle.rows.has(row)
      }
    }

    last_visits[row] = column
    path.push(row)
    row = try next_row(merged, row, column)
  }

  prove every cycle: Cycle {
    if cycle.column == column
        and is_cycle(cycle, merged)
        and is_visited(cycle, last_visits)
        and not is_visited(cycle, old last_visits) {
      cycle.rows.has(row) and path.has(row)
    }
  } by {
    if not path.has(row) { visits_spread(cycle, row, old last_visits, merged) }
  }

  first = try path.find(row)
  found = Cycle { column, rows: path.split_off(first) }
  prove every cycle: Cycle {
    if cycle.column == column and is_cycle(cycle, merged) and cycle.rows.has(row) {
      is_within(cycle, found.rows) and is_within(found, cycle.rows)
    }
  } by {
    cycles_that_meet_are_one(cycle, found, row, merged)
  }

  found
}

// An export's cycle would have a source of every row. Trying those of the row with the fewest takes
// no more steps than the whole cycle has sources.
fn was_exported(cycle: Cycle, data: Dataset, merged: Merged) -> Bool {
  proved require merged.numbering.is_valid_for(data) and is_cycle(cycle, merged)
  claim result == is_exported(cycle, data, merged)

  rows = merged.numbering.rows
  start = cycle.rows.min_by(row => rows[row].sources.size) else panic("a cycle has a row")
  for source in rows[start].sources {
    if goes_round(source, cycle, data, merged) { return true }
  }

  false
}

// Whether an old record's references lead through the same rows as its row's do, and come back to
// that very record when they first come back to a row.
fn goes_round(start: Size, cycle: Cycle, data: Dataset, merged: Merged) -> Bool {
  proved require is_cycle(cycle, merged)
    and merged.numbering.row_of.get(start) is some(row)
    and cycle.rows.has(row)
  claim if result { is_exported(cycle, data, merged) }
  claim every records: Map<Size, Size> {
    if is_same_cycle(records, cycle, data, merged)
        and records.get(merged.numbering.row_of[start]) == start {
      result
    }
  }

  row_of = merged.numbering.row_of
  var met = Map<Size, Size>(), record = start
  while not met.has(row_of[record]) {
    invariant record < row_of.size and cycle.rows.has(row_of[record])
    invariant every row, source in met {
      row_of.get(source) == row
        and mirrored_target(source, cycle.column, data, merged) is some(target)
        and (target == record or met.get(row_of[target]) == target)
    }

    invariant every records: Map<Size, Size> {
      if is_same_cycle(records, cycle, data, merged) and records.get(row_of[start]) == start {
        records.get(row_of[record]) == record
          and every row, source in met { records.get(row) == source }
      }
    }

    :link(target) = data.records[record].cells[cycle.column] else return false
    if next_row(merged, row_of[record], cycle.column) != row_of[target] { return false }
    proof stays_on_cycle(cycle, row_of[record], row_of[target], merged)
    met[row_of[record]] = record
    record = target
  }

  prove if met.get(row_of[record]) == record { is_same_cycle(met, cycle, data, merged) } by {
    closed_rows_hold_cycle(cycle, met.keys(), row_of[record], merged)
  }

  met[row_of[record]] == record
}
