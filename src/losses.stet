// Finds the field values that didn't make it into the output.
import ./dataset { Dataset, resolves_to }
import ./merging { Merged }

pub data Loss { record: Size, column: Size }

// Whether an old record has a value in this column, and its new row doesn't have that value.
spec fn is_lost(data: Dataset, merged: Merged, record: Size, column: Size) -> Bool {
  data.records.get(record) is some(source)
    and source.cells.get(column) is some(cell)
    and not cell.is_blank()
    and not (merged.numbering.row_of.get(record) is some(row)
      and merged.cells.get(row) is some(cells)
      and cells.get(column) is some(kept)
      and resolves_to(cell, kept, merged.numbering.row_of))
}

// The losses are in the order of the output's rows, and then of its columns.
pub fn find_losses(data: Dataset, merged: Merged) -> List<Loss> {
  // Every lost value is listed, even one of the earliest record's that `newest` replaced, and
  // nothing else is.
  claim every loss: Loss {
    result.has(loss) == is_lost(data, merged, loss.record, loss.column)
  }

  // None is listed twice.
  claim every loss in result { result.count(other => other == loss) == 1 }

  row_of = merged.numbering.row_of
  var losses = List<Loss>()
  for record, source in data.records {
    kept = merged.cells[row_of[record]]
    for column, cell in source.cells {
      invariant every loss: Loss {
        is_done = loss.record < record or (loss.record == record and loss.column < column)
        losses.has(loss) == (is_done and is_lost(data, merged, loss.record, loss.column))
      }

      if not cell.is_blank() and cell.resolved(row_of) != kept[column] {
        losses.push(Loss { record, column })
      }
    }
  }

  losses.sort_by(loss => (row_of[loss.record], loss.column))
  losses
}
