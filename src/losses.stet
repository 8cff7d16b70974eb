// Finds the field values that didn't make it into the output.
import ./dataset { Dataset, resolves_to }
import ./merging { Merged, Pair }

pub data Loss { record: Size, column: Size }

// Whether an old record has a value in this column, and its new row doesn't have that value.
spec fn is_lost(data: Dataset, merged: Merged, record: Size, column: Size) -> Bool {
  data.records.get(record) is some(source)
    and source.cells.get(column) is some(cell)
    and not cell.is_blank()
    and not (merged.numbering.row_of.get(record) is some(row)
      and merged.cells.get(row) is some(cells)
      and cells.get(column) is some(kept)
      and resolves_to(cell, kept, merged.numbering.row_of))
}

// The losses are in the order of the output's rows, and then of its columns.
pub fn find_losses(data: Dataset, merged: Merged) -> List<Loss> {
  claim every loss: Loss {
    result.has(loss) == is_lost(data, merged, loss.record, loss.column)
  }

  // None is listed twice.
  claim every loss in result { result.count(other => other == loss) == 1 }

  row_of = merged.numbering.row_of
  var losses = List<Loss>()
  for record, source in data.records {
    kept = merged.cells[row_of[record]]
    for column, cell in source.cells {
      invariant every loss: Loss {
        is_done = loss.record < record or (loss.record == record and loss.column < column)
        losses.has(loss) == (is_done and is_lost(data, merged, loss.record, loss.column))
      }

      if not cell.is_blank() and cell.resolved(row_of) != kept[column] {
        losses.push(Loss { record, column })
      }
    }
  }

  losses.sort_by(loss => (row_of[loss.record], loss.column))
  losses
}

// A value of the winning record's that the output doesn't have, as when `newest` has replaced it,
// is always listed.
pub proof fn replaced_values_are_listed(data: Dataset, marks: [Pair], row: Size, column: Size) {
  require every pair in marks {
    pair.one < data.records.size and pair.other < data.records.size
  }

  claim if merging.merge(data, marks) returns merged and find_losses(data, merged) returns found {
    if merged.numbering.rows.get(row) is some(made)
        and data.records[made.sources[0]].cells.get(column) is some(had)
        and not had.is_blank() {
      resolves_to(had, merged.cells[row][column], merged.numbering.row_of)
        or found.has(Loss { record: made.sources[0], column })
    }
  }
}
