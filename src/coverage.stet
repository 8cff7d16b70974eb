// Finds the keys that cover nothing in an export, as when a "where" is misspelled.
import ./dataset { Dataset, Export, Record, is_covered }

// A table's key, by their positions, as it applies to one export.
pub data Scope { table: Size, key: Size, export: Export }

// Whether the export has records in the table, and none of them meets the key's "where".
spec fn is_unmet(scope: Scope, data: Dataset) -> Bool {
  data.tables.get(scope.table) is some(table)
    and table.keys.get(scope.key) is some(key)
    and (any record in data.records {
      record.table == scope.table and record.export == scope.export
    })
    and every record in data.records {
      if record.table == scope.table and record.export == scope.export {
        not is_covered(record.cells, key)
      }
    }
}

// They're in order of table, key and export.
pub fn find_unmet(data: Dataset) -> List<Scope> {
  claim every scope: Scope { result.has(scope) == is_unmet(scope, data) }

  var tried = Set<Scope>(), met = Set<Scope>()
  for at, record in data.records {
    invariant every scope: Scope {
      tried.has(scope) == any done in 0..at { is_tried(scope, data.records[done], data) }
    }

    invariant every scope: Scope {
      met.has(scope) == any done in 0..at { is_met(scope, data.records[done], data) }
    }

    spec (was_tried, was_met) = (tried, met)
    for position, key in data.tables[record.table].keys {
      invariant every scope: Scope {
        tried.has(scope)
          == (was_tried.has(scope) or (scope.key < position and is_tried(scope, record, data)))
      }

      invariant every scope: Scope {
        met.has(scope)
          == (was_met.has(scope) or (scope.key < position and is_met(scope, record, data)))
      }

      if key.conditions.is_empty() { continue }
      scope = Scope { table: record.table, key: position, export: record.export }
      tried.add(scope)
      if key.covers(record.cells) { met.add(scope) }
    }
  }

  tried.difference(met).keys().sorted_by(scope => (scope.table, scope.key, Int(scope.export)))
}

// Whether the record is in the scope, and the key has a "where".
spec fn is_tried(scope: Scope, record: Record, data: Dataset) -> Bool {
  record.table == scope.table
    and record.export == scope.export
    and data.tables.get(scope.table) is some(table)
    and table.keys.get(scope.key) is some(key)
    and key.conditions.size > 0
}

spec fn is_met(scope: Scope, record: Record, data: Dataset) -> Bool {
  is_tried(scope, record, data)
    and is_covered(record.cells, data.tables[scope.table].keys[scope.key])
}
