// Finds the values that came from a later record, in place of a blank or of another value.
import ./combining { is_given }
import ./dataset { Dataset, resolves_to }
import ./merging { Merged, Pair, are_in_range }

// A cell of the output, and the old record that it's reported to have come from. It
// `replaces` if the row's earliest source had a value there, and not a blank.
pub data Fill { row: Size, column: Size, source: Size, replaces: Bool }

// Whether a row has a value in this column that its earliest source doesn't have, so that a blank
// was filled or a value was replaced.
spec fn is_changed(data: Dataset, merged: Merged, row: Int, column: Int) -> Bool {
  merged.numbering.rows.get(row) is some(made)
    and made.sources.first() is some(earliest)
    and data.records.get(earliest) is some(record)
    and record.cells.get(column) is some(had)
    and merged.cells.get(row) is some(cells)
    and cells.get(column) is some(cell)
    and not cell.is_blank()
    and not resolves_to(had, cell, merged.numbering.row_of)
}

// Whether a fill names the earliest of its row's sources that has the value.
spec fn names_earliest(fill: Fill, data: Dataset, merged: Merged) -> Bool {
  row_of = merged.numbering.row_of
  merged.numbering.rows.get(fill.row) is some(row)
    and merged.cells.get(fill.row) is some(cells)
    and cells.get(fill.column) is some(cell)
    and any at, source in row.sources {
      source == fill.source
        and is_given(cell, fill.column, data, source, row_of)
        and every earlier in 0..at {
          not is_given(cell, fill.column, data, row.sources[earlier], row_of)
        }
    }
}

spec fn had_value(data: Dataset, merged: Merged, row: Int, column: Int) -> Bool {
  merged.numbering.rows.get(row) is some(made)
    and made.sources.first() is some(earliest)
    and data.records.get(earliest) is some(record)
    and record.cells.get(column) is some(had)
    and not had.is_blank()
}

spec fn lists(fills: [Fill], row: Int, column: Int) -> Bool {
  any fill in fills { fill.row == row and fill.column == column }
}

spec fn is_before(row: Int, column: Int, later_row: Int, later_column: Int) -> Bool {
  row < later_row or (row == later_row and column < later_column)
}

// Whether the fills are just those of the cells before this one, in order.
spec fn are_fills_before(
  fills: [Fill],
  data: Dataset,
  merged: Merged,
  end_row: Int,
  end_column: Int,
) -> Bool {
  (every row: Size {
    every column: Size {
      lists(fills, row, column)
        == (is_before(row, column, end_row, end_column) and is_changed(data, merged, row, column))
    }
  }) and are_in_order(fills)
}

spec fn are_in_order(fills: [Fill]) -> Bool {
  every j, later in fills {
    every i in 0..j {
      is_before(fills[i].row, fills[i].column, later.row, later.column)
    }
  }
}

pub fn find_fills(data: Dataset, merged: Merged) -> List<Fill> {
  // Each filled blank or replaced value is listed, and nothing else is.
  claim every row: Size {
    every column: Size {
      lists(result, row, column) == is_changed(data, merged, row, column)
    }
  }

  claim every fill in result { names_earliest(fill, data, merged) }

  // It replaces a value if the earliest source had one.
  claim every fill in result {
    fill.replaces == had_value(data, merged, fill.row, fill.column)
  }

  // They're in the order of the output's rows, and then of its columns, so none is listed twice.
  claim are_in_order(result)

  row_of = merged.numbering.row_of
  var fills = List<Fill>()
  for position, row in merged.numbering.rows {
    invariant are_fills_before(fills, data, merged, position, 0)

    earliest = data.records[row.sources[0]]
    for column, cell in merged.cells[position] {
      invariant are_fills_before(fills, data, merged, position, column)

      had = earliest.cells[column]
      if cell.is_blank() or had.resolved(row_of) == cell { continue }

      // This may not be the record that filled it, since one that's older or would have pieced a
      // key together is skipped.
      source = row.sources.first_where(source => {
        data.records[source].cells[column].resolved(row_of) == cell
      }) else panic("each value comes from one of its row's sources")

      fills.push(Fill { row: position, column, source, replaces: not had.is_blank() })
    }
  }

  fills
}

// The winning record is never changed without a word: a cell of the output differs from that
// record's if, and only if, it's listed.
pub proof fn no_change_is_silent(data: Dataset, marks: [Pair], row: Size, column: Size) {
  require are_in_range(marks, data)

  claim if merging.merge(data, marks) returns merged and find_fills(data, merged) returns found {
    if merged.numbering.rows.get(row) is some(made)
        and data.records[made.sources[0]].cells.get(column) is some(had) {
      is_unchanged = resolves_to(had, merged.cells[row][column], merged.numbering.row_of)
      lists(found, row, column) == not is_unchanged
    }
  }
}
