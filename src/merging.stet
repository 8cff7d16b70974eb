// The whole merge, from both exports' records to one renumbered dataset.
part proofs/merging

import ./clashes { are_unique, gives_way_only_in_keys, violate }
import ./combining {
  come_from, covers_source, follow_precedence, is_given, is_inherited, leave_blanks,
}
import ./dataset {
  Cell, Dataset, Key, are_forced_together, is_covered, is_settled, resolves_to, share_key,
}
import ./justification { Merge, account_for, are_joined, are_justified }
import ./matching
import ./newest { are_newest }
import ./numbering { Numbering, Row }

// `cells` has the values of each of the numbering's rows. A link there is the position of a row.
pub data Merged { numbering: Numbering, cells: List<List<Cell>>, merges: List<Merge> }

// Whether each row has its earliest source's values, with its blanks filled from the later ones.
spec fn are_plain(plain: [List<Cell>], data: Dataset, numbered: Numbering) -> Bool {
  plain.size == numbered.rows.size and every position, row in numbered.rows {
    follow_precedence(plain[position], data, row.sources, numbered.row_of)
      and leave_blanks(plain[position], data, row.sources[0])
      and come_from(plain[position], data, row.sources, numbered.row_of)
      and plain[position].size == data.tables[row.table].columns.size
  }
}

// Whether the cells are the plain ones with the newest value in each listed column. If that would
// break a key, and only then, columns that a key reads may be plain after all.
spec fn follow_newest(
  cells: [List<Cell>],
  plain: [List<Cell>],
  data: Dataset,
  numbered: Numbering,
) -> Bool {
  any wanted: List<List<Cell>> {
    are_wanted(wanted, plain, data, numbered)
      and gives_way_only_in_keys(cells, wanted, plain, data, numbered.rows)
      and if are_unique(data, numbered.rows, wanted) { cells == wanted }
  }
}

spec fn are_wanted(
  wanted: [List<Cell>],
  plain: [List<Cell>],
  data: Dataset,
  numbered: Numbering,
) -> Bool {
  wanted.size == numbered.rows.size
    and plain.size == wanted.size
    and every position, row in numbered.rows {
      are_newest(wanted[position], plain[position], data, row.sources, numbered.row_of)
    }
}

pub data Pair { one: Size, other: Size }

// `pairs` were marked as separate, and `merges` would have joined them.
pub data Conflict { pairs: List<Pair>, merges: List<Merge> }

// Whether each of a record's values is among the cells, or else its column is listed and has
// another.
spec fn spares_values(cells: [Cell], data: Dataset, record: Size, row_of: [Size]) -> Bool {
  data.records.get(record) is some(earliest) and every column, had in earliest.cells {
    cells.get(column) is some(cell)
      and (had.is_blank()
        or resolves_to(had, cell, row_of)
        or (data.tables[earliest.table].lists(column) and not cell.is_blank()))
  }
}

// Whether each value that the earliest source has in a key's column is still that of a source that
// meets the key's "where", if the earliest does. That leaves out the columns that the "where"
// tests.
spec fn stays_in_where(cells: [Cell], data: Dataset, sources: [Size], row_of: [Size]) -> Bool {
  sources.first() is some(first)
    and data.records.get(first) is some(earliest)
    and every key in data.tables[earliest.table].keys {
      every part in key.parts {
        if is_covered(earliest.cells, key)
            and not earliest.cells[part.column].is_blank()
            and every condition in key.conditions { condition.column != part.column } {
          cells.get(part.column) is some(cell) and any source in sources {
            covers_source(key, data, source) and is_given(cell, part.column, data, source, row_of)
          }
        }
      }
    }
}

pub fn merge(data: Dataset, separate: [Pair]) -> Merged {
  require every pair in separate {
    pair.one < data.records.size and pair.other < data.records.size
  }

  // It stops if the keys would join records that are marked as separate, and only then.
  claim fails == any pair in separate { are_forced_together(data, pair.one, pair.other) }
  claim if succeeds {
    every pair in separate {
      result.numbering.row_of[pair.one] != result.numbering.row_of[pair.other]
    }
  }

  // Every old record has exactly one new id.
  claim if succeeds { result.numbering.is_valid_for(data) }

  // The output satisfies every uniqueness rule.
  claim if succeeds { are_unique(data, result.numbering.rows, result.cells) }

  // Two records are merged if the keys force it, and only then.
  claim if succeeds {
    every one, row in result.numbering.row_of {
      every other, other_row in result.numbering.row_of {
        (row == other_row) == are_forced_together(data, one, other)
      }
    }
  }

  // Each value comes from one of the row's own records, and a reference follows its target.
  claim if succeeds {
    every position, row in result.numbering.rows {
      come_from(result.cells[position], data, row.sources, result.numbering.row_of)
    }
  }

  // An earlier record's values win, and blanks are filled from later ones. Then the listed columns
  // are taken from the newest.
  claim if succeeds {
    result.numbering.keeps_precedence() and any plain: List<List<Cell>> {
      are_plain(plain, data, result.numbering)
        and follow_newest(result.cells, plain, data, result.numbering)
    }
  }

  // No value gives way to a blank, and only a listed column's gives way at all.
  claim if succeeds {
    every position, row in result.numbering.rows {
      spares_values(result.cells[position], data, row.sources[0], result.numbering.row_of)
    }
  }

  // A live record's value in a key is never replaced by one that only a deleted record has.
  claim if succeeds {
    every position, row in result.numbering.rows {
      stays_in_where(result.cells[position], data, row.sources, result.numbering.row_of)
    }
  }

  // A column that's kept blank is never filled, and a blank that stays is the earliest record's
  // own.
  claim if succeeds {
    every position, row in result.numbering.rows {
      leave_blanks(result.cells[position], data, row.sources[0])
    }
  }

  // Each merge has a true reason that rests only on earlier ones, and they account for every row.
  claim if succeeds {
    are_justified(result.merges, data) and account_for(result.merges, result.numbering.row_of)
  }

  // The same goes for the merges behind a stop, which names just the marked pairs that they join.
  claim if fails Conflict(conflict) {
    are_justified(conflict.merges, data) and every pair: Pair {
      conflict.pairs.has(pair)
        == (separate.has(pair) and are_joined(conflict.merges, pair.one, pair.other))
    }
  }

  found = matching.find_duplicates(data)
  joined = separate.filter(pair => found.leaders[pair.one] == found.leaders[pair.other])
  if not joined.is_empty() { fail Conflict { pairs: joined, merges: take found.merges } }

  numbered = numbering.number(data, found.leaders)
  prove is_settled(data, numbered.row_of) by {
    same_groups_are_settled(data, found.leaders, numbered.row_of)
  }

  cells = take_newest(data, numbered, combine_rows(data, numbered))
  Merged { numbering: numbered, cells, merges: take found.merges }
}

fn combine_rows(data: Dataset, numbered: Numbering) -> List<List<Cell>> {
  proved require numbered.is_valid_for(data) and is_settled(data, numbered.row_of)
  claim are_unique(data, numbered.rows, result) and are_plain(result, data, numbered)

  var cells = List<List<Cell>>()
  for position, row in numbered.rows {
    invariant cells.size == position

    invariant every done in 0..position {
      every key in data.tables[numbered.rows[done].table].keys {
        is_inherited(cells[done], key, data, numbered.rows[done].sources, numbered.row_of)
      }
    }

    cells.push(combining.combine(data, row.sources, numbered.row_of))
  }

  prove every i, one in numbered.rows {
    every j, other in numbered.rows {
      every key in data.tables[one.table].keys {
        if i != j and one.table == other.table { not violate(cells[i], cells[j], key) }
      }
    }
  } by {
    inherited_keys_differ(data, numbered, i, j, cells[i], cells[j], key)
  }

  cells
}

// `plain` has the rows as they'd be without `newest`.
fn take_newest(
  data: Dataset,
  numbered: Numbering,
  take plain: List<List<Cell>>,
) -> List<List<Cell>> {
  proved require numbered.is_valid_for(data)
  proved require are_unique(data, numbered.rows, plain) and are_plain(plain, data, numbered)
  claim are_unique(data, numbered.rows, result) and follow_newest(result, old plain, data, numbered)
  claim every position, row in numbered.rows {
    come_from(result[position], data, row.sources, numbered.row_of)
  }

  claim every position, row in numbered.rows {
    leave_blanks(result[position], data, row.sources[0])
  }

  claim every position, row in numbered.rows {
    spares_values(result[position], data, row.sources[0], numbered.row_of)
  }

  claim every position, row in numbered.rows {
    stays_in_where(result[position], data, row.sources, numbered.row_of)
  }

  if data.tables.all(table => table.newest is none) { return plain }
  wanted = List<List<Cell>>.filled_by(plain.size, row => {
    newest.with_newest(data, numbered.rows[row].sources, numbered.row_of, plain[row])
  })

  clashes.settle(data, numbered, plain, wanted)
}

// A record that all of its table's keys leave out, such as a deleted one, is joined to no other.
pub proof fn left_out_stays_alone(data: Dataset, record: Size, other: Size) {
  require record < data.records.size and other < data.records.size and other != record
  require every key in data.table_of(record).keys {
    not is_covered(data.records[record].cells, key)
  }

  claim if merge(data, []) returns merged {
    merged.numbering.row_of[record] != merged.numbering.row_of[other]
  }

  apart = range_list(0, data.records.size).map(at => if at == record { Size(1) } else { Size(0) })
  prove is_settled(data, apart)
  prove not are_forced_together(data, record, other)
}

// No merge moves a record into a key's "where" or out of it, so a live winner isn't deleted,
// unless `newest` lists one of those columns.
pub proof fn winner_stays_covered(data: Dataset, marks: [Pair], row: Size) {
  require every pair in marks {
    pair.one < data.records.size and pair.other < data.records.size
  }

  claim if merge(data, marks) returns merged and merged.numbering.rows.get(row) is some(made) {
    every key in data.tables[made.table].keys {
      if every condition in key.conditions { not data.tables[made.table].lists(condition.column) } {
        is_covered(merged.cells[row], key) == is_covered(data.records[made.sources[0]].cells, key)
      }
    }
  }
}
