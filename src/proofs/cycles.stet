part of cycles

spec fn is_within(cycle: Cycle, rows: [Size]) -> Bool {
  every row in cycle.rows { rows.has(row) }
}

spec fn is_listed(cycle: Cycle, cycles: [Cycle]) -> Bool {
  any listed in cycles {
    listed.column == cycle.column and is_within(cycle, listed.rows)
  }
}

spec fn has_visit(last_visits: [Size?], row: Size, column: Size) -> Bool {
  row < last_visits.size and last_visits[row] == column
}

// A cycle is visited as a whole, so its first row stands for it.
spec fn is_visited(cycle: Cycle, last_visits: [Size?]) -> Bool {
  cycle.rows.size > 0 and has_visit(last_visits, cycle.rows[0], cycle.column)
}

// Whether the rows that were visited in this column refer only to each other there.
spec fn is_closed(last_visits: [Size?], column: Size, merged: Merged) -> Bool {
  every row: Size {
    every target: Size {
      if has_visit(last_visits, row, column) and refers_to(row, target, column, merged) {
        has_visit(last_visits, target, column)
      }
    }
  }
}

spec fn refer_only_to_each_other(rows: [Size], column: Size, merged: Merged) -> Bool {
  every row in rows {
    every target: Size {
      if refers_to(row, target, column, merged) { rows.has(target) }
    }
  }
}

proof fn stays_on_cycle(cycle: Cycle, row: Size, target: Size, merged: Merged) {
  require is_cycle(cycle, merged) and cycle.rows.has(row)
  require refers_to(row, target, cycle.column, merged)
  claim cycle.rows.has(target)
}

proof fn closed_rows_hold_rest(cycle: Cycle, rows: [Size], from: Int, to: Int, merged: Merged) {
  require is_cycle(cycle, merged) and refer_only_to_each_other(rows, cycle.column, merged)
  require 0 <= from <= to < cycle.rows.size and rows.has(cycle.rows[from])
  claim rows.has(cycle.rows[to])
  decreases to

  if from < to { closed_rows_hold_rest(cycle, rows, from, to - 1, merged) }
}

// Rows that refer only to each other have all of a cycle, if they have one row of it.
proof fn closed_rows_hold_cycle(cycle: Cycle, rows: [Size], row: Size, merged: Merged) {
  require is_cycle(cycle, merged) and refer_only_to_each_other(rows, cycle.column, merged)
  require cycle.rows.has(row) and rows.has(row)
  claim is_within(cycle, rows)

  if cycle.rows.find(row) is some(at) {
    closed_rows_hold_rest(cycle, rows, at, cycle.rows.size - 1, merged)
  }
}

proof fn cycles_that_meet_are_one(one: Cycle, other: Cycle, row: Size, merged: Merged) {
  require is_cycle(one, merged) and is_cycle(other, merged) and one.column == other.column
  require one.rows.has(row) and other.rows.has(row)
  claim is_within(one, other.rows)

  closed_rows_hold_cycle(one, other.rows, row, merged)
}

proof fn visits_spread(cycle: Cycle, row: Size, last_visits: [Size?], merged: Merged) {
  require is_cycle(cycle, merged) and is_closed(last_visits, cycle.column, merged)
  require cycle.rows.has(row) and has_visit(last_visits, row, cycle.column)
  claim is_visited(cycle, last_visits)

  visited = cycle.rows.filter(other => has_visit(last_visits, other, cycle.column))

  closed_rows_hold_cycle(cycle, visited, row, merged)
}

proof fn exported_in_any_order(one: Cycle, other: Cycle, data: Dataset, merged: Merged) {
  require is_exported(one, data, merged) and other.column == one.column
  require is_within(other, one.rows)
  claim is_exported(other, data, merged)
}
