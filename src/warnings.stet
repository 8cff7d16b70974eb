// Finds the cells of the output that follow the rules, but that the user should look at.
import ./combining { is_given }
import ./cycles { Cycle, is_new_cycle }
import ./dataset { Dataset }
import ./losses { Loss }
import ./merging { Merged, Pair, are_in_range }
import ./newest { newest_with_value }
import ./newest_rules { is_newest }

pub table Kind | text: Str {
  cycle        | "cycle"
  not_newest   | "not newest"
}

pub data Warning { row: Size, column: Size, kind: Kind }

// `cells` are in the order of the output's rows, then of its columns, and then of the kinds. A new
// cycle has a warning for each of its rows, so the cycles themselves are counted apart.
pub data Warnings { cells: List<Warning>, cycle_count: Size }

pub fn find_warnings(data: Dataset, merged: Merged) -> Warnings {
  proved require merged.numbering.is_valid_for(data)

  // There's a warning for each row on a new cycle, and for each cell that isn't the newest, and
  // there's no other.
  claim every warning: Warning {
    result.cells.has(warning) == match warning.kind {
      :cycle => is_on_new_cycle(data, merged, warning.row, warning.column)
      :not_newest => is_not_newest(data, merged, warning.row, warning.column)
    }
  }

  var found = find_not_newest(data, merged)
  spec not_newest = found
  new_cycles = cycles.find_new_cycles(data, merged)
  for position, cycle in new_cycles {
    invariant every warning: Warning {
      found.has(warning)
        == (not_newest.has(warning)
          or (warning.kind is :cycle
            and cycles.lists(new_cycles[..position], warning.row, warning.column)))
    }

    spec was = found
    for at, row in cycle.rows {
      invariant every warning: Warning {
        found.has(warning)
          == (was.has(warning)
            or (warning.kind is :cycle
              and warning.column == cycle.column
              and cycle.rows[..at].has(warning.row)))
      }

      found.push(Warning { row, column: cycle.column, kind: :cycle })
    }
  }

  found.sort_by(warning => (warning.row, warning.column, Int(warning.kind)))
  Warnings { cells: found, cycle_count: new_cycles.size }
}

spec fn is_on_new_cycle(data: Dataset, merged: Merged, row: Size, column: Size) -> Bool {
  any cycle: Cycle {
    cycle.column == column and cycle.rows.has(row) and is_new_cycle(cycle, data, merged)
  }
}

// Whether a cell's column is listed, and it doesn't have the value of the newest source that has
// one, for whatever reason.
spec fn is_not_newest(data: Dataset, merged: Merged, row: Int, column: Int) -> Bool {
  merged.numbering.rows.get(row) is some(made)
    and data.tables.get(made.table) is some(table)
    and table.newest is some(newest)
    and table.lists(column)
    and merged.cells.get(row) is some(cells)
    and cells.get(column) is some(cell)
    and any at, source in made.sources {
      is_newest(at, data, made.sources, newest.by, column)
        and not is_given(cell, column, data, source, merged.numbering.row_of)
    }
}

fn find_not_newest(data: Dataset, merged: Merged) -> List<Warning> {
  claim every warning: Warning {
    result.has(warning)
      == (warning.kind is :not_newest and is_not_newest(data, merged, warning.row, warning.column))
  }

  // None is listed twice.
  claim every warning in result { result.count(other => other == warning) == 1 }

  var found = List<Warning>()
  for position, row in merged.numbering.rows {
    newest = data.tables[row.table].newest else continue
    for column, is_listed in newest.is_listed {
      invariant every warning: Warning {
        is_done = warning.row < position or (warning.row == position and warning.column < column)
        found.has(warning)
          == (is_done
            and warning.kind is :not_newest
            and is_not_newest(data, merged, warning.row, warning.column))
      }

      if not is_listed { continue }
      source = newest_with_value(data, row.sources, newest.by, column) else continue
      value = data.records[source].cells[column].resolved(merged.numbering.row_of)
      if merged.cells[position][column] != value {
        found.push(Warning { row: position, column, kind: :not_newest })
      }
    }
  }

  found
}

// A listed column's newest value is never dropped without a word: it's in the output, or else it's
// listed as lost and its cell has a warning.
pub proof fn no_newest_value_is_dropped(
  data: Dataset,
  marks: [Pair],
  row: Size,
  column: Size,
  at: Size,
) {
  require are_in_range(marks, data)

  claim if merging.merge(data, marks) returns merged
      and losses.find_losses(data, merged) returns lost
      and find_warnings(data, merged) returns warned {
    if merged.numbering.rows.get(row) is some(made)
        and data.tables[made.table].newest is some(newest)
        and data.tables[made.table].lists(column)
        and is_newest(at, data, made.sources, newest.by, column) {
      is_given(merged.cells[row][column], column, data, made.sources[at], merged.numbering.row_of)
        or (lost.has(Loss { record: made.sources[at], column })
          and warned.cells.has(Warning { row, column, kind: :not_newest }))
    }
  }
}
