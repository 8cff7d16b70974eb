// Checks both exports against the schema, and turns them into one dataset.
part proofs/exports

import json { quote }
import ./dataset { Cell, Condition, Dataset, Export, IdColumn, Key, KeyPart, Newest, Record, Table }
import ./faithful {
  allows_just, is_declared, is_declared_key, is_faithful, is_id_of, is_read_as, line_count,
}
import ./invalid
import ./schema { Allowed, Declaration, KeyDeclaration, NewestDeclaration, Schema, choices_of }
import ./sheets { Line, Sheet, SheetPair, have_no_likely_nulls, refuse_likely_nulls }

// Finds a record's position by its old id.
pub type Directory { positions: Map<(Size, Export), Map<Text, Size>> = Map() }

pub fn Directory.find(self, table: Size, export: Export, id: Str) -> Size? {
  (try @positions.get((table, export))).get(id)
}

// Whether the directory finds each record by its table, export and id, and finds nothing else. So
// no two records have all three the same.
pub spec fn Directory.indexes(self, records: [Record]) -> Bool {
  (every position, record in records { @find(record.table, record.export, record.id) == position })
    and every sheet, positions in @positions {
      every id, position in positions {
        records.get(position) is some(record)
          and (record.table, record.export) == sheet
          and record.id == id
      }
    }
}

pub data Loaded { data: Dataset, directory: Directory }

// `pairs` has the sheets of each of the schema's tables, in order.
pub fn load(schema: Schema, take pairs: List<SheetPair>) -> Loaded {
  require pairs.size == schema.tables.size
  claim if succeeds { is_faithful(result.data, schema, old pairs) }
  claim if succeeds { result.directory.indexes(result.data.records) }

  // No cell is NULL or \N, unless the schema says how to read it.
  claim if succeeds and schema.null is none { have_no_likely_nulls(old pairs) }

  declarations = schema.tables.entry_list()
  var loader = Loader {}
  for position, pair in take pairs {
    invariant loader.tables.size == position and loader.directory.indexes(loader.records)
    invariant every sheet, _ in loader.directory.positions { sheet.0 < position }
    invariant has_copied(loader.tables, loader.records, schema, (old pairs)[..position])
    invariant if schema.null is none { have_no_likely_nulls((old pairs)[..position]) }

    loader.tables.push(build_table(declarations[position].key, declarations[position].value, pair))
    if schema.null is none {
      refuse_likely_nulls(pair.first, declarations[position].value)
      refuse_likely_nulls(pair.second, declarations[position].value)
    }

    loader.add_records(:first, take pair.first)
    loader.add_records(:second, take pair.second)
  }

  // A reference may be to a later table or line, so none is followed until all the ids are known.
  spec unlinked = loader.records
  loader.link_references(schema)
  data = Dataset { tables: take loader.tables, records: take loader.records }
  proof linked_is_faithful(unlinked, data, schema, old pairs)
  Loaded { data, directory: take loader.directory }
}

fn require_same_columns(first: Sheet, second: Sheet) {
  claim if succeeds {
    every column in second.header { first.header.has(column) }
  }

  second.require_columns(first.header)
  first.require_columns(second.header)
}

// Checks a table's declaration against its sheets, and turns its column names into positions.
fn build_table(name: Str, declaration: Declaration, pair: SheetPair) -> Table {
  claim if succeeds {
    is_declared(result, name, declaration, pair) and are_distinct(result.columns)
  }

  require_same_columns(pair.first, pair.second)
  sheet = pair.first

  // A misspelled name is refused here, so `position_in` finds each one below.
  sheet.require_columns(declaration.named_columns())

  columns = sheet.header.filter(column => declaration.id != column)
  id = declaration.id.map(column => IdColumn { name: column, position: sheet.position_of(column) })
  keys = declaration.unique.map(key => key_of(key, columns))
  keeps_blank = columns.map(column => declaration.keeps_blank(column))
  newest = declaration.newest.map(declared => newest_of(declared, columns))
  Table { name, id, columns, keys, keeps_blank, newest }
}

fn newest_of(declared: NewestDeclaration, columns: [Text]) -> Newest {
  Newest {
    by: position_in(columns, declared.by),
    is_listed: columns.map(column => declared.columns.has(column)),
  }
}

fn key_of(declared: KeyDeclaration, columns: [Text]) -> Key {
  claim is_declared_key(result, declared, columns)

  parts = declared.columns.map(name => KeyPart {
    column: position_in(columns, name),
    blanks_match: declared.blanks_match.has(name),
    ignores_case: declared.ignore_case.has(name),
  })

  conditions = declared.conditions.entry_list()
    .map(entry => condition_of(position_in(columns, entry.key), entry.value))

  Key { parts, conditions }
}

fn condition_of(column: Size, allowed: Allowed?) -> Condition {
  claim result.column == column and allows_just(result, allowed)

  choices = choices_of(allowed)
  var texts = Set<Text>()
  for at, choice in choices {
    invariant every text: Text { texts.has(text) == choices[..at].has(text) }

    if choice is some(text) { texts.add(text) }
  }

  Condition { column, allows_blank: choices.has(none), texts }
}

fn position_in(names: [Text], name: Str) -> Size {
  names.find(name) else panic("the schema's names have been checked")
}

// `lines` and `files` say where each record came from, for the sake of messages.
type Loader {
  tables: List<Table> = [],
  records: List<Record> = [],
  directory: Directory = Directory {},
  lines: List<Size> = [],
  files: Map<(Size, Export), Text> = Map(),
}

// Adds a sheet's lines to the latest table. Without an id column, a record is known by its line.
fn Loader.add_records(edit self, export: Export, take sheet: Sheet) {
  proved require @tables.size > 0 and are_distinct(@tables[@tables.size - 1].columns)
  proved require @directory.indexes(@records)
    and not @directory.positions.has((@tables.size - 1, export))
  claim identical(@tables, old @tables)
  claim if succeeds {
    @records.size == (old @records).size + (old sheet).lines.size
      and (old @records).is_prefix_of(@records)
      and are_copies(@records, (old @records).size, @tables, @tables.size - 1, export, old sheet)
  }

  claim if succeeds {
    @directory.indexes(@records) and every other, _ in @directory.positions {
      other == (@tables.size - 1, export) or (old @directory).positions.has(other)
    }
  }

  table = @tables.size - 1
  order = sheet.positions_of(@tables[table].columns)
  id_position = @tables[table].id.map(id => sheet.position_of(id.name))
  var positions = Map<Text, Size>()
  spec start = @records.size
  for done, line in take sheet.lines {
    invariant @records.size == start + done and (old @records).is_prefix_of(@records)
    invariant every at in 0..done {
      is_copy(@records[start + at], @tables, table, export, old sheet, (old sheet).lines[at])
    }

    invariant every at in start..@records.size { positions.get(@records[at].id) == at }
    invariant every id, at in positions { start <= at < @records.size and @records[at].id == id }

    var id = "line {line.number}"
    if id_position is some(at) {
      :text(text) =
        line.cells[at] else fail invalid.on_line(sheet.file, line.number, "the id is blank")
      id = text
    }

    if positions.get(id) is some(earlier) {
      fail invalid.on_line(
        sheet.file,
        line.number,
        "the id {quote(id)} is also on line {@lines[earlier]}",
      )
    }

    positions[id] = @records.size
    @lines.push(line.number)
    @records.push(Record { table, export, id, cells: reordered(take line.cells, order) })
  }

  @directory.positions[(table, export)] = positions
  @files[(table, export)] = sheet.file
}

// Moves the cells, since copying them would slow down a large load.
fn reordered(take cells: List<Cell>, order: [Size]) -> List<Cell> {
  proved require every j in 0..order.size {
    every i in 0..j { order[i] != order[j] }
  }

  claim result.size == order.size
    and every column, at in order { (old cells).get(at) == result[column] }

  var moved = List<Cell>()
  moved.reserve(order.size)
  for column, at in order {
    invariant every later in column..order.size {
      cells.get(order[later]) == (old cells).get(order[later])
    }

    moved.push(replace(edit cells[at], :null))
  }

  moved
}

// For each of a table's columns, the position of the table that it refers to.
fn targets_of(table: Table, schema: Schema, names: [Text]) -> List<Size?> {
  proved require names == schema.tables.keys()
  claim are_targets(result, table, schema)

  references = schema.tables[table.name].references
  table.columns.map(column => references.get(column).map(name => position_in(names, name)))
}

fn Loader.link_references(edit self, schema: Schema) {
  proved require @directory.indexes(@records)
    and @tables.map(table => table.name) == schema.tables.keys()
  claim identical(@tables, old @tables) and identical(@directory, old @directory)
  claim if succeeds {
    @records.size == (old @records).size and every position, record in @records {
      is_linked(record, (old @records)[position], schema, @tables, old @records)
    }
  }

  names = schema.tables.keys()
  var targets = List<List<Size?>>()
  for position, table in @tables {
    invariant targets.size == position
    invariant every done in 0..position { are_targets(targets[done], @tables[done], schema) }

    targets.push(targets_of(table, schema, names))
  }

  spec unlinked = @records
  for position, edit record in @records {
    invariant every done in 0..position {
      is_linked(@records[done], unlinked[done], schema, @tables, unlinked)
    }

    invariant every later in position..unlinked.size { @records[later] == unlinked[later] }

    for column, target in targets[record.table] {
      invariant is_linked_up_to(column, record, unlinked[position], schema, @tables, unlinked)

      table = target else continue
      :text(id) = record.cells[column] else continue
      found = @directory.find(table, record.export, id) else {
        name = @tables[record.table].columns[column]
        fail invalid.on_line(
          @files[(record.table, record.export)],
          @lines[position],
          "{name} is {quote(id)}, but {@files[(table, record.export)]} has no such id",
        )
      }

      record.cells[column] = :link(found)
    }
  }
}
