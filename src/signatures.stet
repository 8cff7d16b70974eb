// What a key sees of a record or a row, in a form that a Map can look up.
import ./dataset { Cell, Dataset, Key, is_compared_as, is_covered, resolves_to }

// The values that some cells have for one of their table's keys, as that key compares them.
pub data Signature { table: Size, key: Size, values: List<Cell> }

// Returns none if the key leaves the cells out, or has a blank that matches nothing. An old
// record's links are resolved by `groups`. A merged row needs none, since its links already are.
// This is inline because it runs for every key of every record.
pub inline fn signature_of(
  data: Dataset,
  table: Size,
  key: Size,
  cells: [Cell],
  groups: [Size]?,
) -> Signature? {
  proved require table < data.tables.size and key < data.tables[table].keys.size
  proved require if groups is some(numbers) { numbers.size == data.records.size }
  claim (result is not none) == is_complete(cells, data.tables[table].keys[key])
  claim every signature: Signature {
    (result == signature) == is_signature(signature, data, table, key, cells, groups)
  }

  rule = data.tables[table].keys[key]
  if not rule.covers(cells) { return none }
  if not rule.parts.all(part => part.can_match(cells[part.column])) { return none }
  values = match groups {
    some(numbers) => rule.parts.map(part => part.compared(cells[part.column].resolved(numbers)))
    none => rule.parts.map(part => part.compared(cells[part.column]))
  }

  Signature { table, key, values }
}

// Whether the cells could match others by this key.
pub spec fn is_complete(cells: [Cell], key: Key) -> Bool {
  is_covered(cells, key) and every part in key.parts {
    cells.get(part.column) is some(cell) and part.can_match(cell)
  }
}

pub spec fn is_signature(
  signature: Signature,
  data: Dataset,
  table: Int,
  key: Int,
  cells: [Cell],
  groups: [Size]?,
) -> Bool {
  signature.table == table
    and signature.key == key
    and data.tables.get(table) is some(shape)
    and shape.keys.get(key) is some(rule)
    and has_values(cells, rule, signature.values, groups)
}

pub spec fn has_values(cells: [Cell], key: Key, values: [Cell], groups: [Size]?) -> Bool {
  is_complete(cells, key) and values.size == key.parts.size and every at, part in key.parts {
    cell = cells[part.column]
    if groups is some(numbers) and cell is :link(_) {
      resolves_to(cell, values[at], numbers)
    } else {
      is_compared_as(cell, values[at], part)
    }
  }
}
