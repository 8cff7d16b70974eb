part of exports

spec fn are_distinct(names: [Text]) -> Bool {
  every j in 0..names.size {
    every i in 0..j { names[i] != names[j] }
  }
}

// Whether a record is a line as it was given, before its references are followed.
spec fn is_copy(
  record: Record,
  tables: [Table],
  table: Int,
  export: Export,
  sheet: Sheet,
  line: Line,
) -> Bool {
  0 <= table < tables.size
    and record.table == table
    and record.export == export
    and is_id_of(record.id, sheet, line, tables[table].id?.name)
    and record.cells.size == tables[table].columns.size
    and every column, name in tables[table].columns {
      sheet.cell(line, name) == record.cells[column]
    }
}

spec fn are_copies(
  records: [Record],
  start: Int,
  tables: [Table],
  table: Int,
  export: Export,
  sheet: Sheet,
) -> Bool {
  0 <= start and start + sheet.lines.size <= records.size and every at, line in sheet.lines {
    is_copy(records[start + at], tables, table, export, sheet, line)
  }
}

// Like `is_faithful`, for the first few tables, and before any reference is followed.
spec fn has_copied(tables: [Table], records: [Record], schema: Schema, pairs: [SheetPair]) -> Bool {
  tables.size == pairs.size
    and pairs.size <= schema.tables.size
    and records.size == line_count(pairs)
    and every position, pair in pairs {
      entry = schema.tables.entry_list()[position]
      start = line_count(pairs[..position])
      is_declared(tables[position], entry.key, entry.value, pair)
        and are_copies(records, start, tables, position, :first, pair.first)
        and are_copies(
          records,
          start + pair.first.lines.size,
          tables,
          position,
          :second,
          pair.second,
        )
    }
}

spec fn are_targets(targets: [Size?], table: Table, schema: Schema) -> Bool {
  targets.size == table.columns.size
    and schema.tables.get(table.name) is some(declaration)
    and every column, target in targets {
      declared = declaration.references.get(table.columns[column])
      if target is some(position) {
        position < schema.tables.size and declared == schema.tables.keys()[position]
      } else {
        declared is none
      }
    }
}

// Whether a record is `given`, with the references in its first `count` columns followed.
spec fn is_linked_up_to(
  count: Int,
  record: Record,
  given: Record,
  schema: Schema,
  tables: [Table],
  records: [Record],
) -> Bool {
  record.table == given.table
    and record.export == given.export
    and record.id == given.id
    and record.cells.size == given.cells.size
    and tables.get(given.table) is some(table)
    and schema.tables.get(table.name) is some(declaration)
    and every column, cell in given.cells {
      if column < count and table.columns.get(column) is some(name) {
        is_read_as(
          cell,
          record.cells[column],
          declaration.references.get(name),
          given.export,
          tables,
          records,
        )
      } else {
        record.cells[column] == cell
      }
    }
}

spec fn is_linked(
  record: Record,
  given: Record,
  schema: Schema,
  tables: [Table],
  records: [Record],
) -> Bool {
  is_linked_up_to(given.cells.size, record, given, schema, tables, records)
}

proof fn linked_is_faithful(unlinked: [Record], data: Dataset, schema: Schema, pairs: [SheetPair]) {
  require has_copied(data.tables, unlinked, schema, pairs) and pairs.size == schema.tables.size
  require data.records.size == unlinked.size
  require every position, record in data.records {
    is_linked(record, unlinked[position], schema, data.tables, unlinked)
  }

  claim is_faithful(data, schema, pairs)
}
