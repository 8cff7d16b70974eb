// What it means for a dataset to say just what the schema and the exports' sheets do.
import ./dataset { Cell, Condition, Dataset, Export, Key, Newest, Record, Table }
import ./schema { Allowed, Declaration, KeyDeclaration, NewestDeclaration, Schema }
import ./sheets { Line, Sheet, SheetPair }

// The tables are those of the schema. The records are the sheets' lines, with none added or left
// out, and within a table the first export's come before the second's.
pub spec fn is_faithful(data: Dataset, schema: Schema, pairs: [SheetPair]) -> Bool {
  data.tables.size == schema.tables.size
    and pairs.size == schema.tables.size
    and data.records.size == line_count(pairs)
    and every position, entry in schema.tables.entry_list() {
      pair = pairs[position]
      start = line_count(pairs[..position])
      is_declared(data.tables[position], entry.key, entry.value, pair)
        and holds_sheet(data, start, position, :first, pair.first, entry.value)
        and holds_sheet(
          data,
          start + pair.first.lines.size,
          position,
          :second,
          pair.second,
          entry.value,
        )
    }
}

pub spec fn line_count(pairs: [SheetPair]) -> Int {
  pairs.sum(pair => pair.first.lines.size + pair.second.lines.size)
}

// Whether a table has its declared name, id, keys, columns to keep blank and `newest`, and every
// column of both sheets.
pub spec fn is_declared(
  table: Table,
  name: Str,
  declaration: Declaration,
  pair: SheetPair,
) -> Bool {
  table.name == name
    and table.id?.name == declaration.id
    and (every column in pair.first.header + pair.second.header {
      table.columns.has(column) == (declaration.id != column)
    })
    and table.keeps_blank.size == table.columns.size
    and (every at, column in table.columns {
      table.keeps_blank[at]
        == (declaration.keep_blank.has(column) or any key in declaration.unique {
          key.blanks_match.has(column) or key.conditions.has(column)
        })
    })
    and is_declared_newest(table.newest, declaration.newest, table.columns)
    and table.keys.size == declaration.unique.size
    and every position, key in table.keys {
      is_declared_key(key, declaration.unique[position], table.columns)
    }
}

spec fn is_declared_newest(newest: Newest?, declared: NewestDeclaration?, columns: [Text]) -> Bool {
  match (newest, declared) {
    (some(read_as), some(given)) => columns.get(read_as.by) == given.by
      and read_as.is_listed.size == columns.size
      and every at, column in columns { read_as.is_listed[at] == given.columns.has(column) }
    else => newest is none and declared is none
  }
}

pub spec fn is_declared_key(key: Key, declared: KeyDeclaration, columns: [Text]) -> Bool {
  key.parts.size == declared.columns.size
    and (every at, part in key.parts {
      name = declared.columns[at]
      columns.get(part.column) == name
        and part.blanks_match == declared.blanks_match.has(name)
        and part.ignores_case == declared.ignore_case.has(name)
    })
    and key.conditions.size == declared.conditions.size
    and every at, entry in declared.conditions.entry_list() {
      columns.get(key.conditions[at].column) == entry.key
        and allows_just(key.conditions[at], entry.value)
    }
}

pub spec fn allows_just(condition: Condition, allowed: Allowed?) -> Bool {
  condition.allows_blank == is_allowed(none, allowed)
    and every text: Text { condition.texts.has(text) == is_allowed(text, allowed) }
}

spec fn is_allowed(value: Text?, allowed: Allowed?) -> Bool {
  match allowed {
    none => value is none
    some(:one(text)) => value == text
    some(:several(choices)) => choices.has(value)
  }
}

// Whether the records from `start` on are a sheet's lines, with each value under its own column.
spec fn holds_sheet(
  data: Dataset,
  start: Int,
  table: Size,
  export: Export,
  sheet: Sheet,
  declaration: Declaration,
) -> Bool {
  table < data.tables.size and every at, line in sheet.lines {
    data.records.get(start + at) is some(record)
      and record.table == table
      and record.export == export
      and is_id_of(record.id, sheet, line, declaration.id)
      and every column, name in data.tables[table].columns {
        sheet.cell(line, name) is some(given)
          and record.cells.get(column) is some(cell)
          and is_read_as(
            given,
            cell,
            declaration.references.get(name),
            export,
            data.tables,
            data.records,
          )
      }
  }
}

pub spec fn is_id_of(id: Str, sheet: Sheet, line: Line, id_column: Str?) -> Bool {
  if id_column is some(name) {
    sheet.cell(line, name) is some(:text(given)) and given == id
  } else {
    id == "line {line.number}"
  }
}

// A reference leads to the record that has that id, in the declared table and in the same export.
// Anything else is kept as it is.
pub spec fn is_read_as(
  given: Cell,
  cell: Cell,
  refers_to: Str?,
  export: Export,
  tables: [Table],
  records: [Record],
) -> Bool {
  if refers_to is some(name) and given is :text(id) {
    cell is :link(position)
      and records.get(position) is some(target)
      and target.id == id
      and target.export == export
      and tables.get(target.table) is some(table)
      and table.name == name
  } else {
    cell == given
  }
}
