// Keeps the newest values from making two rows break a key.
//
// Each column is chosen by itself, so a row may end up with a key that none of its sources has, and
// that another row has too. The two can't be merged, so one of them has to give way.
import ./dataset { Cell, Dataset, Key, Table }
import ./matching { Signature, signature_of }
import ./numbering { Numbering }

// A row that has some values for a key. They're its own if one of its sources has them all.
data Holder { row: Size, is_own: Bool }

// No two rows have the same values as their own, since those sources would have been merged.
fn Holder.outranks(self, other: Holder) -> Bool {
  if @is_own == other.is_own { @row < other.row } else { @is_own }
}

// A row that has to give way on its table's key at position `key`.
data Clash { row: Size, key: Size }

// `wanted` has each row with all of its newest values, and `plain` has it with none. Every row
// starts as wanted, since one may take values that another is leaving.
//
// This ends because a plain row's keys are its own, so no row gives way twice on one key. Just the
// rows that changed are filed again, and so a long chain of clashes costs no more than a wide one.
pub fn settle(
  data: Dataset,
  numbered: Numbering,
  plain: [List<Cell>],
  take wanted: List<List<Cell>>,
) -> List<List<Cell>> {
  var cells = wanted, holders = Map<Signature, Holder>(), stale = Set<Size>()
  for position, row in numbered.rows {
    table = data.tables[row.table]
    if table.keys.any(key => is_at_risk(key, table)) { stale.add(position) }
  }

  while not stale.is_empty() {
    clashes = find_clashes(edit holders, data, numbered, cells, replace(edit stale, Set()))
    for clash in clashes {
      key = data.tables[numbered.rows[clash.row].table].keys[clash.key]
      give_way(edit cells[clash.row], key, plain[clash.row])
      stale.add(clash.row)
    }
  }

  cells
}

fn is_at_risk(key: Key, table: Table) -> Bool {
  table.newest is some(newest)
    and (key.parts.any(part => newest.is_listed[part.column])
      or key.conditions.any(condition => newest.is_listed[condition.column]))
}

// Files the stale rows under their keys, and lists each row that another outranks.
fn find_clashes(
  edit holders: Map<Signature, Holder>,
  data: Dataset,
  numbered: Numbering,
  cells: [List<Cell>],
  stale: Set<Size>,
) -> List<Clash> {
  var clashes = List<Clash>()
  for row in stale {
    table = data.tables[numbered.rows[row].table]
    for key in 0..table.keys.size {
      if not is_at_risk(table.keys[key], table) { continue }
      if file(edit holders, data, numbered, cells, row, key) is some(loser) {
        clashes.push(Clash { row: loser, key })
      }
    }
  }

  clashes
}

// If another row has the same values for this key, returns the one that has to give way.
fn file(
  edit holders: Map<Signature, Holder>,
  data: Dataset,
  numbered: Numbering,
  cells: [List<Cell>],
  row: Size,
  key: Size,
) -> Size? {
  signature = try signature_of_row(data, numbered, cells, row, key)
  is_own = numbered.rows[row].sources.any(source => {
    signature_of(data, source, key, numbered.row_of) == signature
  })

  holder = Holder { row, is_own }

  // A row that's filed here may have given way since.
  var loser: Size? = none
  if holders.get(signature) is some(rival)
      and rival.row != row
      and signature_of_row(data, numbered, cells, rival.row, key) == signature {
    if rival.outranks(holder) { return row }
    loser = rival.row
  }

  holders[signature] = holder
  loser
}

// Returns none if the key leaves the row out, or has a blank that matches nothing.
fn signature_of_row(
  data: Dataset,
  numbered: Numbering,
  cells: [List<Cell>],
  row: Size,
  key: Size,
) -> Signature? {
  table = numbered.rows[row].table
  parts = data.tables[table].keys[key].parts
  if not data.tables[table].keys[key].covers(cells[row]) { return none }
  if not parts.all(part => part.can_match(cells[row][part.column])) { return none }
  Signature { table, key, values: parts.map(part => part.compared(cells[row][part.column])) }
}

fn give_way(edit cells: List<Cell>, key: Key, plain: [Cell]) {
  for part in key.parts { cells[part.column] = plain[part.column] }
  for condition in key.conditions { cells[condition.column] = plain[condition.column] }
}
