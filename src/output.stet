// Writes out the merged tables, and the lists that go with them, as CSV.
import ./csv_file { CsvFile }
import ./dataset { Cell, Dataset, Record, Table }
import ./fills { Fill }
import ./losses { Loss }
import ./merging { Merged }
import ./warnings { Warning }

// A file for each table, with its columns in the first export's order.
pub fn table_csvs(data: Dataset, merged: Merged) -> List<CsvFile> {
  // After each header come just that table's rows, each once and in order.
  claim result.size == data.tables.size and every table, file in result {
    lists_rows(file.rows, data, merged, table, merged.numbering.rows.size)
  }

  var files = data.tables.map(table => CsvFile(header_of(table)))
  for position, row in merged.numbering.rows {
    invariant files.size == data.tables.size
      and every table, file in files { lists_rows(file.rows, data, merged, table, position) }

    var values = merged.cells[position].map(cell => value_of(cell, merged))
    var nulls = merged.cells[position].map(cell => cell is :null)
    if data.tables[row.table].id is some(id) {
      values.insert(id.position, "{row.id}")
      nulls.insert(id.position, false)
    }

    files[row.table].add_with_nulls(values, nulls)
  }

  files
}

fn header_of(table: Table) -> List<Text> {
  var header = copy table.columns
  if table.id is some(id) { header.insert(id.position, id.name) }
  header
}

// Whether the lines are a table's header, and then its part of the first `count` merged rows.
spec fn lists_rows(
  lines: [List<Text>],
  data: Dataset,
  merged: Merged,
  table: Size,
  count: Int,
) -> Bool {
  rows = merged.numbering.rows
  data.tables.get(table) is some(shape)
    and 0 <= count <= rows.size
    and lines.size == 1 + rows[..count].count(row => row.table == table)
    and has_id(lines[0], shape, shape.id?.name else "")
    and without_id(lines[0], shape) == shape.columns
    and every position in 0..count {
      if rows[position].table == table {
        lines.get(1 + rows[..position].count(row => row.table == table)) is some(line)
          and is_line_of(line, shape, merged, position)
      }
    }
}

// Whether a line has a row's new id, and each of its values under the right heading.
spec fn is_line_of(line: [Text], table: Table, merged: Merged, position: Int) -> Bool {
  values = without_id(line, table)
  merged.numbering.rows.get(position) is some(row)
    and merged.cells.get(position) is some(cells)
    and has_id(line, table, "{row.id}")
    and values.size == cells.size
    and every column, cell in cells { shows(values[column], cell, merged) }
}

spec fn has_id(line: [Text], table: Table, id: [u8]) -> Bool {
  if table.id is some(column) { column.position < line.size and line[column.position] == id }
}

spec fn without_id(line: [Text], table: Table) -> [Text] {
  if table.id is some(column) and column.position < line.size {
    line.without(column.position)
  } else {
    line
  }
}

// A reference is shown as the new id of the row that it leads to.
spec fn shows(value: Str, cell: Cell, merged: Merged) -> Bool {
  match cell {
    :null | :empty => value == ""
    :spelled_null(spelling) => value == spelling.value
    :text(text) => value == text
    :link(target) => merged.numbering.rows.get(target) is some(row) and value == "{row.id}"
  }
}

spec fn is_new_id(value: Str, record: Int, merged: Merged) -> Bool {
  merged.numbering.row_of.get(record) is some(row) and shows(value, :link(row), merged)
}

// The new id of each old one.
pub fn ids_csv(data: Dataset, merged: Merged) -> CsvFile {
  // After the header comes just one line for each record that has an id.
  claim lists_ids(result.rows, data, merged, data.records.size)

  var file = CsvFile(["table", "export", "old_id", "new_id"])
  for position, record in data.records {
    invariant lists_ids(file.rows, data, merged, position)

    table = data.tables[record.table]
    if table.id is none { continue }
    row = merged.numbering.rows[merged.numbering.row_of[position]]
    file.add([table.name, record.export.name, record.id, "{row.id}"])
  }

  file
}

spec fn lists_ids(lines: [List<Text>], data: Dataset, merged: Merged, count: Int) -> Bool {
  0 <= count <= data.records.size
    and lines.size == 1 + data.records[..count].count(record => has_old_id(data, record))
    and every position in 0..count {
      record = data.records[position]
      if has_old_id(data, record) {
        lines.get(1 + data.records[..position].count(earlier => has_old_id(data, earlier)))
            is some(line)
          and line.size == 4
          and line[0] == data.tables[record.table].name
          and line[1] == record.export.name
          and line[2] == record.id
          and is_new_id(line[3], position, merged)
      }
    }
}

spec fn has_old_id(data: Dataset, record: Record) -> Bool {
  data.tables.get(record.table) is some(table) and table.id is not none
}

// Each line of lost.csv, filled.csv and warnings.csv is about one cell of the output. It starts
// with that cell's place, under these headings.
const place_header: List<Text> = ["table", "new_id", "column"]

// This isn't a list, since making one for every line would slow down a large report.
fn place_of(row: Size, column: Size, data: Dataset, merged: Merged) -> (Text, Text, Text) {
  made = merged.numbering.rows[row]
  table = data.tables[made.table]
  (table.name, "{made.id}", table.columns[column])
}

spec fn starts_with_place(
  line: [Text],
  row: Size,
  column: Size,
  data: Dataset,
  merged: Merged,
) -> Bool {
  merged.numbering.rows.get(row) is some(made)
    and data.tables.get(made.table) is some(table)
    and line.size >= 3
    and line[0] == table.name
    and line[1] == "{made.id}"
    and table.columns.get(column) == line[2]
}

// Each value that lost out, beside the one that was kept. References are shown as new ids.
pub fn lost_csv(data: Dataset, merged: Merged, found: [Loss]) -> CsvFile {
  // After the header comes just one line for each loss.
  claim result.rows.size == 1 + found.size
    and every at, loss in found { reports_loss(result.rows[1 + at], loss, data, merged) }

  var file = CsvFile(place_header + ["kept", "lost", "lost_from"])
  for at, loss in found {
    invariant file.rows.size == 1 + at

    record = data.records[loss.record]
    row = merged.numbering.row_of[loss.record]
    winner = merged.cells[row][loss.column]
    kept = if winner.is_blank() { "" } else { value_of(winner, merged) }
    lost = value_of(record.cells[loss.column].resolved(merged.numbering.row_of), merged)
    (table, new_id, column) = place_of(row, loss.column, data, merged)
    file.add([table, new_id, column, kept, lost, record.label()])
  }

  file
}

spec fn reports_loss(line: [Text], loss: Loss, data: Dataset, merged: Merged) -> Bool {
  data.records.get(loss.record) is some(record)
    and record.cells.get(loss.column) is some(lost)
    and merged.numbering.row_of.get(loss.record) is some(row)
    and merged.cells.get(row) is some(cells)
    and cells.get(loss.column) is some(kept)
    and line.size == 6
    and starts_with_place(line, row, loss.column, data, merged)
    and (if kept.is_blank() { line[3] == "" } else { shows(line[3], kept, merged) })
    and (if lost is :link(target) {
      is_new_id(line[4], target, merged)
    } else {
      shows(line[4], lost, merged)
    })
    and line[5] == "{record.export.name}:{record.id}"
}

// Each value that filled a blank or replaced another, with the record that had it. References are
// shown as new ids.
pub fn filled_csv(data: Dataset, merged: Merged, found: [Fill]) -> CsvFile {
  // After the header comes just one line for each fill.
  claim result.rows.size == 1 + found.size
    and every at, fill in found { reports_fill(result.rows[1 + at], fill, data, merged) }

  var file = CsvFile(place_header + ["value", "filled_from"])
  for at, fill in found {
    invariant file.rows.size == 1 + at

    value = value_of(merged.cells[fill.row][fill.column], merged)
    source = data.records[fill.source]
    (table, new_id, column) = place_of(fill.row, fill.column, data, merged)
    file.add([table, new_id, column, value, source.label()])
  }

  file
}

spec fn reports_fill(line: [Text], fill: Fill, data: Dataset, merged: Merged) -> Bool {
  merged.cells.get(fill.row) is some(cells)
    and cells.get(fill.column) is some(cell)
    and data.records.get(fill.source) is some(source)
    and line.size == 5
    and starts_with_place(line, fill.row, fill.column, data, merged)
    and shows(line[3], cell, merged)
    and line[4] == "{source.export.name}:{source.id}"
}

// Each cell that the user should look at, and why.
pub fn warnings_csv(data: Dataset, merged: Merged, found: [Warning]) -> CsvFile {
  // After the header comes just one line for each warning.
  claim result.rows.size == 1 + found.size
    and every at, warning in found { reports_warning(result.rows[1 + at], warning, data, merged) }

  var file = CsvFile(place_header + ["warning"])
  for at, warning in found {
    invariant file.rows.size == 1 + at

    (table, new_id, column) = place_of(warning.row, warning.column, data, merged)
    file.add([table, new_id, column, warning.kind.text])
  }

  file
}

spec fn reports_warning(line: [Text], warning: Warning, data: Dataset, merged: Merged) -> Bool {
  line.size == 4
    and starts_with_place(line, warning.row, warning.column, data, merged)
    and line[3] == warning.kind.text
}

// A link has to be resolved to a row already.
fn value_of(cell: Cell, merged: Merged) -> Text {
  claim shows(result, cell, merged)

  match cell {
    :null | :empty => ""
    :spelled_null(spelling) => spelling.value
    :text(text) => text
    :link(row) => "{merged.numbering.rows[row].id}"
  }
}
