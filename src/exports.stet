// Checks both exports against the schema, and turns them into one dataset.
import json { quote }
import ./dataset { Cell, Dataset, Export, IdColumn, Key, Record, Table }
import ./invalid
import ./schema { Declaration, Schema }
import ./sheets { Sheet }

// Finds a record's position by its old id.
pub type Directory { positions: Map<(Size, Export), Map<Text, Size>> = Map() }

pub fn Directory.find(self, table: Size, export: Export, id: Str) -> Size? {
  (try @positions.get((table, export))).get(id)
}

pub data Loaded { data: Dataset, directory: Directory }

// `read_table` returns one export's sheet for the table with that name.
pub fn load<E>(schema: Schema, read_table: fn(Export, Str) -> Sheet fails E) -> Loaded {
  var loader = Loader {}
  for name, declaration in schema.tables {
    first = read_table(:first, name)
    second = read_table(:second, name)
    require_same_columns(first, second)
    loader.tables.push(table_of(name, declaration, first))
    loader.add_records(:first, first)
    loader.add_records(:second, second)
  }

  // A reference may be to a later table or line, so none is followed until all the ids are known.
  loader.link_references(schema)
  Loaded {
    data: Dataset { tables: take loader.tables, records: take loader.records },
    directory: take loader.directory,
  }
}

fn require_same_columns(first: Sheet, second: Sheet) {
  for column in first.header { _ = second.position_of(column) }
  for column in second.header { _ = first.position_of(column) }
}

fn table_of(name: Str, declaration: Declaration, sheet: Sheet) -> Table {
  for column, _ in declaration.references { _ = sheet.position_of(column) }
  for key in declaration.unique {
    for column in key { _ = sheet.position_of(column) }
  }

  columns = sheet.header.filter(column => declaration.id != column)
  id = declaration.id.map(column => IdColumn { name: column, position: sheet.position_of(column) })
  keys = declaration.unique.map(key => key.map(column => position_in(columns, column)))
  Table { name, id, columns, keys }
}

fn position_in(names: [Text], name: Str) -> Size {
  names.find(name) else panic("the schema's names have been checked")
}

// `lines` and `files` say where each record came from, for the sake of messages.
type Loader {
  tables: List<Table> = [],
  records: List<Record> = [],
  directory: Directory = Directory {},
  lines: List<Size> = [],
  files: Map<(Size, Export), Text> = Map(),
}

// Adds a sheet's lines to the latest table. Without an id column, a record is known by its line.
fn Loader.add_records(edit self, export: Export, take sheet: Sheet) {
  table = @tables.size - 1
  order = @tables[table].columns.map(column => sheet.position_of(column))
  id_position = @tables[table].id.map(id => sheet.position_of(id.name))
  var positions = Map<Text, Size>()
  for edit line in sheet.lines {
    var id = "line {line.number}"
    if id_position is some(at) {
      :text(text) =
        line.cells[at] else fail invalid.on_line(sheet.file, line.number, "the id is blank")
      id = text
    }

    if positions.get(id) is some(earlier) {
      fail invalid.on_line(
        sheet.file,
        line.number,
        "the id {quote(id)} is also on line {@lines[earlier]}",
      )
    }

    positions[id] = @records.size
    var given = replace(edit line.cells, [])
    cells = order.map(at => replace(edit given[at], :null))
    @records.push(Record { table, export, id, cells })
    @lines.push(line.number)
  }

  @directory.positions[(table, export)] = positions
  @files[(table, export)] = sheet.file
}

// A column whose values are the ids of the table at position `target`.
data Reference { column: Size, target: Size }

fn references_of(schema: Schema, table: Table) -> List<Reference> {
  schema.tables[table.name].references.map((column, target) => Reference {
    column: position_in(table.columns, column),
    target: position_in(schema.tables.keys(), target),
  })
}

fn Loader.link_references(edit self, schema: Schema) {
  references = @tables.map(table => references_of(schema, table))
  for position, edit record in @records {
    for reference in references[record.table] {
      :text(id) = record.cells[reference.column] else continue
      target = @directory.find(reference.target, record.export, id) else {
        column = @tables[record.table].columns[reference.column]
        fail invalid.on_line(
          @files[(record.table, record.export)],
          @lines[position],
          "{column} is {quote(id)}, but {@files[(reference.target, record.export)]} has no such id",
        )
      }

      record.cells[reference.column] = :link(target)
    }
  }
}
