// Keeps the newest values from making two rows break a key.
//
// Each column is chosen by itself, so a row may end up with a key that none of its sources has, and
// that another row has too. The two can't be merged, so one of them has to give way.
part proofs/clashes

import unicode
import ./dataset { Cell, Dataset, Key, Table, is_covered, is_read_by }
import ./numbering { Numbering, Row }
import ./signatures { Signature, has_values, is_complete, is_signature, signature_of }

// Whether two rows break a uniqueness rule, as a database would see it.
pub spec fn violate(one: [Cell], other: [Cell], key: Key) -> Bool {
  is_covered(one, key) and is_covered(other, key) and every part in key.parts {
    one.get(part.column) is some(a) and other.get(part.column) is some(b) and match (a, b) {
      (:text(x), :text(y)) if part.ignores_case => unicode.equals_no_case(x, y)
      else => if a.is_blank() { part.blanks_match and b.is_blank() } else { a == b }
    }
  }
}

pub spec fn are_unique(data: Dataset, rows: [Row], cells: [List<Cell>]) -> Bool {
  cells.size == rows.size and every i, one in rows {
    one.table < data.tables.size and every j, other in rows {
      every key in data.tables[one.table].keys {
        if i != j and one.table == other.table { not violate(cells[i], cells[j], key) }
      }
    }
  }
}

// Whether each cell is the wanted one, or else is the plain one in a column that a key reads.
pub spec fn gives_way_only_in_keys(
  cells: [List<Cell>],
  wanted: [List<Cell>],
  plain: [List<Cell>],
  data: Dataset,
  rows: [Row],
) -> Bool {
  cells.size == rows.size
    and wanted.size == rows.size
    and plain.size == rows.size
    and every at, row in rows {
      cells[at].size == wanted[at].size and every column, cell in cells[at] {
        cell == wanted[at][column]
          or (plain[at].get(column) == cell
            and data.tables.get(row.table) is some(table)
            and any key in table.keys { is_read_by(column, key) })
      }
    }
}

spec fn differ_only_where_listed(
  cells: [List<Cell>],
  plain: [List<Cell>],
  data: Dataset,
  rows: [Row],
) -> Bool {
  cells.size == rows.size and plain.size == rows.size and every at, row in rows {
    data.tables.get(row.table) is some(table)
      and cells[at].size == plain[at].size
      and every column, cell in cells[at] { table.lists(column) or cell == plain[at][column] }
  }
}

// A row that has some values for a key. They're its own if one of its sources has them all.
data Holder { row: Size, is_own: Bool }

// No two rows have the same values as their own, since those sources would have been merged.
fn Holder.outranks(self, other: Holder) -> Bool {
  if @is_own == other.is_own { @row < other.row } else { @is_own }
}

// A row that has to give way on its table's key at position `key`.
data Clash { row: Size, key: Size }

// `wanted` has each row with all of its newest values, and `plain` has it with none. Every row
// starts as wanted, since one may take values that another is leaving.
//
// This ends because a plain row's keys are its own, so no row gives way twice on one key. Just the
// rows that changed are filed again, and so a long chain of clashes costs no more than a wide one.
pub fn settle(
  data: Dataset,
  numbered: Numbering,
  plain: [List<Cell>],
  take wanted: List<List<Cell>>,
) -> List<List<Cell>> {
  proved require numbered.is_valid_for(data) and are_unique(data, numbered.rows, plain)
  proved require differ_only_where_listed(wanted, plain, data, numbered.rows)
  claim are_unique(data, numbered.rows, result)
  claim gives_way_only_in_keys(result, old wanted, plain, data, numbered.rows)

  // Nothing gives way unless some key would be broken.
  claim if are_unique(data, numbered.rows, old wanted) { result == old wanted }

  var cells = wanted, holders = Map<Signature, Holder>(), stale = Set<Size>()
  for position, row in numbered.rows {
    invariant every done: Size {
      every key: Size {
        done >= position
          or stale.has(done)
          or is_filed(holders, data, numbered.rows, cells, done, key)
      }
    }

    table = data.tables[row.table]
    if table.keys.any(key => is_at_risk(key, table)) { stale.add(position) }
  }

  while not stale.is_empty() {
    invariant every row: Size {
      every key: Size {
        stale.has(row) or is_filed(holders, data, numbered.rows, cells, row, key)
      }
    }

    clashes = find_clashes(edit holders, data, numbered, cells, replace(edit stale, Set()))
    for at, clash in clashes {
      invariant gives_way_only_in_keys(cells, old wanted, plain, data, numbered.rows)
      invariant every done in 0..at { stale.has(clashes[done].row) }
      invariant every row: Size {
        every key: Size {
          stale.has(row) or is_dealt_with(holders, clashes, data, numbered.rows, cells, row, key)
        }
      }

      key = data.tables[numbered.rows[clash.row].table].keys[clash.key]
      give_way(edit cells[clash.row], key, plain[clash.row])
      stale.add(clash.row)
    }
  }

  proof filed_is_unique(holders, data, numbered.rows, plain, cells)
  cells
}

fn is_at_risk(key: Key, table: Table) -> Bool {
  claim result == reads_listed(key, table)

  table.newest is some(newest) and key.reads_any(column => newest.is_listed[column])
}

// Files the stale rows under their keys, and lists each row that another outranks.
fn find_clashes(
  edit holders: Map<Signature, Holder>,
  data: Dataset,
  numbered: Numbering,
  cells: [List<Cell>],
  stale: Set<Size>,
) -> List<Clash> {
  proved require numbered.is_valid_for(data)
  claim if are_unique(data, numbered.rows, cells) { result.is_empty() }
  claim every row: Size {
    every key: Size {
      if stale.has(row) or is_filed(old holders, data, numbered.rows, cells, row, key) {
        is_dealt_with(holders, result, data, numbered.rows, cells, row, key)
      }
    }
  }

  var clashes = List<Clash>()
  for row in stale {
    invariant every other: Size {
      every key: Size {
        if (stale.has(other) and not _rest.has(other))
            or is_filed(old holders, data, numbered.rows, cells, other, key) {
          is_dealt_with(holders, clashes, data, numbered.rows, cells, other, key)
        }
      }
    }

    spec (held, found) = (holders, clashes)
    table = data.tables[numbered.rows[row].table]
    for key in 0..table.keys.size {
      invariant every other: Size {
        every at: Size {
          if (other == row and at < key)
              or is_dealt_with(held, found, data, numbered.rows, cells, other, at) {
            is_dealt_with(holders, clashes, data, numbered.rows, cells, other, at)
          }
        }
      }

      if not is_at_risk(table.keys[key], table) { continue }
      if file(edit holders, data, numbered, cells, row, key) is some(loser) {
        clashes.push(Clash { row: loser, key })
      }
    }
  }

  clashes
}

// If another row has the same values for this key, returns the one that has to give way.
fn file(
  edit holders: Map<Signature, Holder>,
  data: Dataset,
  numbered: Numbering,
  cells: [List<Cell>],
  row: Size,
  key: Size,
) -> Size? {
  proved require numbered.is_valid_for(data) and row < numbered.rows.size
  proved require key < data.tables[numbered.rows[row].table].keys.size
  claim if are_unique(data, numbered.rows, cells) { result is none }
  claim result == row or is_filed(holders, data, numbered.rows, cells, row, key)
  claim every other: Size {
    every at: Size {
      if is_filed(old holders, data, numbered.rows, cells, other, at) {
        result == other or is_filed(holders, data, numbered.rows, cells, other, at)
      }
    }
  }

  table = numbered.rows[row].table
  signature = try signature_of(data, table, key, cells[row], groups: none)
  is_own = numbered.rows[row].sources.any(source => {
    signature_of(data, table, key, data.records[source].cells, numbered.row_of) == signature
  })

  holder = Holder { row, is_own }

  // A row that's filed here may have given way since.
  var loser: Size? = none
  if holders.get(signature) is some(rival)
      and rival.row != row
      and numbered.rows[rival.row].table == table
      and signature_of(data, table, key, cells[rival.row], groups: none) == signature {
    proof same_values_violate(
      cells[row],
      cells[rival.row],
      data.tables[table].keys[key],
      signature.values,
    )
    if rival.outranks(holder) { return row }
    loser = rival.row
  }

  holders[signature] = holder
  loser
}

fn give_way(edit cells: List<Cell>, key: Key, plain: [Cell]) {
  claim cells.size == (old cells).size and every column, cell in cells {
    cell == (old cells)[column] or (is_read_by(column, key) and plain.get(column) == cell)
  }

  for part in key.parts { cells[part.column] = plain[part.column] }
  for condition in key.conditions { cells[condition.column] = plain[condition.column] }
}
