// Takes the columns that a table lists from the newest of a row's sources.
import ./dataset { Cell, Dataset }

// `plain` is what the row would be without `newest`. Links are resolved by `row_of`.
pub fn with_newest(data: Dataset, sources: [Size], row_of: [Size], plain: [Cell]) -> List<Cell> {
  table = data.table_of(sources[0])
  var cells = copy plain
  newest = table.newest else return cells
  for column, is_listed in newest.is_listed {
    if not is_listed or (table.keeps_blank[column] and plain[column].is_blank()) { continue }
    source = newest_with_value(data, sources, newest.by, column) else continue
    cells[column] = data.records[source].cells[column].resolved(row_of)
  }

  cells
}

// On a tie, it's the earlier one.
fn newest_with_value(data: Dataset, sources: [Size], by: Size, column: Size) -> Size? {
  var found: Size? = none
  for source in sources {
    cells = data.records[source].cells
    if cells[column].is_blank() { continue }
    if found is some(best) and not is_newer(cells[by], data.records[best].cells[by]) { continue }
    found = source
  }

  found
}

// Text is compared by its bytes, which in UTF-8 is the order of its code points.
fn is_newer(one: Cell, other: Cell) -> Bool {
  match (one, other) {
    (:text(a), :text(b)) => a > b
    else => one is :text(_)
  }
}
