// Finds the keys that cover nothing in an export, as when a "where" is misspelled.
import ./dataset { Dataset, Export, is_covered }

// A table's key, by their positions, as it applies to one export.
pub data Scope { table: Size, key: Size, export: Export }

// Whether the export has records in the table, and none of them meets the key's "where".
spec fn is_unmet(scope: Scope, data: Dataset) -> Bool {
  data.tables.get(scope.table) is some(table)
    and table.keys.get(scope.key) is some(key)
    and (any record in data.records {
      record.table == scope.table and record.export == scope.export
    })
    and every record in data.records {
      if record.table == scope.table and record.export == scope.export {
        not is_covered(record.cells, key)
      }
    }
}

// They're in order of table, key and export.
pub fn find_unmet(data: Dataset) -> List<Scope> {
  claim every scope: Scope { result.has(scope) == is_unmet(scope, data) }

  var tried = Set<Scope>(), met = Set<Scope>()
  for record in data.records {
    for position, key in data.tables[record.table].keys {
      if key.conditions.is_empty() { continue }
      scope = Scope { table: record.table, key: position, export: record.export }
      tried.add(scope)
      if key.covers(record.cells) { met.add(scope) }
    }
  }

  tried.difference(met).keys().sorted_by(scope => (scope.table, scope.key, Int(scope.export)))
}
