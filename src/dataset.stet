// The records of both exports, side by side, and what it means for two of them to collide.
import unicode

// The first three are blank. They differ only in how they're written back: as nothing, as "", or as
// the schema's spelling of a null. A link is a reference, and holds the position of the record that
// it refers to. The spelling is behind a pointer, since a second Text would make every cell larger.
pub type Cell = null | empty | spelled_null(Frozen<Text>) | text(Text) | link(Size)

pub fn Cell.is_blank(self) -> Bool { self is :null | :empty | :spelled_null(_) }

// Sends a link to the group that its record belongs to. Any other cell stays as it is.
pub fn Cell.resolved(self, groups: [Size]) -> Cell {
  if self is :link(target) { :link(groups[target]) } else { self }
}

// One of a key's columns, by its position in the table.
pub data KeyPart { column: Size, blanks_match: Bool = false, ignores_case: Bool = false }

pub fn KeyPart.can_match(self, cell: Cell) -> Bool { @blanks_match or not cell.is_blank() }

// The form in which the key compares a cell, so two cells that match have the same one.
pub fn KeyPart.compared(self, take cell: Cell) -> Cell {
  claim is_compared_as(old cell, result, self)

  if cell.is_blank() { return :null }
  if @ignores_case and cell is :text(text) { :text(unicode.fold_simple(text)) } else { cell }
}

pub spec fn is_compared_as(cell: Cell, form: Cell, part: KeyPart) -> Bool {
  match cell {
    :null | :empty | :spelled_null(_) => form is :null
    :text(text) if part.ignores_case =>
      form is :text(folded) and folded.bytes == unicode.folded(text)
    else => form == cell
  }
}

// What one column has to hold. No link meets a condition.
pub data Condition { column: Size, allows_blank: Bool, texts: Set<Text> }

// The columns whose values together have to be unique, among the records that meet every condition.
pub data Key { parts: List<KeyPart>, conditions: List<Condition> = [] }

pub fn Key.covers(self, cells: [Cell]) -> Bool {
  claim result == is_covered(cells, self)

  @conditions.all(condition => match cells[condition.column] {
    :null | :empty | :spelled_null(_) => condition.allows_blank
    :text(text) => condition.texts.has(text)
    :link(_) => false
  })
}

pub spec fn is_covered(cells: [Cell], key: Key) -> Bool {
  every condition in key.conditions {
    cells.get(condition.column) is some(cell) and meets(cell, condition)
  }
}

pub spec fn meets(cell: Cell, condition: Condition) -> Bool {
  if cell is :text(text) {
    condition.texts.has(text)
  } else {
    cell.is_blank() and condition.allows_blank
  }
}

// A key *reads* the columns of its parts, and those that its "where" tests. A column may be both.

pub fn Key.has_part(self, column: Size) -> Bool {
  claim result == is_part_of(column, self)

  @parts.any(part => part.column == column)
}

pub fn Key.tests(self, column: Size) -> Bool {
  claim result == is_tested_by(column, self)

  @conditions.any(condition => condition.column == column)
}

pub fn Key.reads_any(self, is_chosen: fn(Size) -> Bool) -> Bool {
  @parts.any(part => is_chosen(part.column))
    or @conditions.any(condition => is_chosen(condition.column))
}

pub spec fn is_part_of(column: Int, key: Key) -> Bool {
  any part in key.parts { part.column == column }
}

pub spec fn is_tested_by(column: Int, key: Key) -> Bool {
  any condition in key.conditions { condition.column == column }
}

pub spec fn is_read_by(column: Int, key: Key) -> Bool {
  is_part_of(column, key) or is_tested_by(column, key)
}

pub data IdColumn { name: Text, position: Size }

// `by` is the column that says which record is the newest. `is_listed` says, for each of the
// table's columns, whether it's taken from that record.
pub data Newest { by: Size, is_listed: List<Bool> }

// `columns` leaves out the id column, and so do a record's cells. `keeps_blank` says, for each of
// those columns, whether its blanks are never filled.
pub data Table {
  name: Text,
  id: IdColumn?,
  columns: List<Text>,
  keys: List<Key>,
  keeps_blank: List<Bool>,
  newest: Newest? = none,
}

// Whether `newest` lists a column.
pub spec fn Table.lists(self, column: Int) -> Bool {
  @newest is some(newest) and newest.is_listed.get(column) == true
}

pub type Export = first | second

pub data Record { table: Size, export: Export, id: Text, cells: List<Cell> }

// What lost.csv and the marks call a record, such as first:12.
pub fn Record.label(self) -> Text { "{@export.name}:{@id}" }

// Within a table, records are in order of precedence: an earlier record's values win, except in the
// columns that `newest` lists.
pub data Dataset { tables: List<Table>, records: List<Record> }
  where every table in tables {
    every key in table.keys {
      every part in key.parts { part.column < table.columns.size }
    }
  },
    every table in tables { table.keeps_blank.size == table.columns.size },
    every table in tables {
      if table.newest is some(newest) {
        newest.by < table.columns.size and newest.is_listed.size == table.columns.size
      }
    },
    every table in tables {
      every key in table.keys {
        every part in key.parts {
          if part.blanks_match { table.keeps_blank.get(part.column) == true }
        }
      }
    },
    every table in tables {
      every key in table.keys {
        every condition in key.conditions { table.keeps_blank.get(condition.column) == true }
      }
    },
    every record in records {
      record.table < tables.size and record.cells.size == tables[record.table].columns.size
    },
    every record in records {
      every cell in record.cells {
        if cell is :link(target) { target < records.size }
      }
    }

pub fn Dataset.table_of(self, record: Size) -> read Table { @tables[@records[record].table] }

// In these definitions, `groups` has a number for each record, and records that have the same
// number count as one.

// Whether `value` is exactly what `cell` resolves to.
pub spec fn resolves_to(cell: Cell, value: Cell, groups: [Size]) -> Bool {
  if cell is :link(target) {
    target < groups.size and value is :link(group) and group == groups[target]
  } else {
    value == cell
  }
}

pub spec fn texts_match(one: Str, other: Str, part: KeyPart) -> Bool {
  if part.ignores_case { unicode.equals_no_case(one, other) } else { one == other }
}

// Two values match if they're matching texts, or refer to records that count as one. A blank
// matches nothing, except another blank if the key says so.
pub spec fn values_match(one: Cell, other: Cell, part: KeyPart, groups: [Size]) -> Bool {
  match (one, other) {
    (:text(a), :text(b)) => texts_match(a, b, part)
    (:link(a), :link(b)) => a < groups.size and b < groups.size and groups[a] == groups[b]
    else => part.blanks_match and one.is_blank() and other.is_blank()
  }
}

// Whether `cell` matches `value`, which has been resolved already.
pub spec fn matches_resolved(cell: Cell, value: Cell, part: KeyPart, groups: [Size]) -> Bool {
  if cell is :link(_) {
    resolves_to(cell, value, groups)
  } else {
    values_match(cell, value, part, groups)
  }
}

pub spec fn share_key(one: [Cell], other: [Cell], key: Key, groups: [Size]) -> Bool {
  is_covered(one, key) and is_covered(other, key) and every part in key.parts {
    part.column < one.size
      and part.column < other.size
      and values_match(one[part.column], other[part.column], part, groups)
  }
}

// Whether a grouping leaves no duplicates: any two records that share a key count as one.
pub spec fn is_settled(data: Dataset, groups: [Size]) -> Bool {
  groups.size == data.records.size and every i, one in data.records {
    every j, other in data.records {
      every key in data.tables[one.table].keys {
        if one.table == other.table and share_key(one.cells, other.cells, key, groups) {
          groups[i] == groups[j]
        }
      }
    }
  }
}

// Whether the keys force two records together: no way of removing the duplicates keeps them apart.
pub spec fn are_forced_together(data: Dataset, one: Size, other: Size) -> Bool {
  one < data.records.size and other < data.records.size and every groups: List<Size> {
    if is_settled(data, groups) { groups[one] == groups[other] }
  }
}

// Which records are merged depends on nothing in a table but its keys, and so not on `keeps_blank`
// or `newest`.
pub proof fn only_keys_force_merges(data: Dataset, changed: Dataset, one: Size, other: Size) {
  require changed.records == data.records and changed.tables.size == data.tables.size
  require every position, table in data.tables {
    identical(changed.tables[position].keys, table.keys)
  }

  claim are_forced_together(changed, one, other) == are_forced_together(data, one, other)
}
