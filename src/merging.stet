// The whole merge, from both exports' records to one renumbered dataset.
part proofs/merging

import ./clashes { are_unique, violate }
import ./combining { are_plain, come_from, is_inherited, leave_blanks }
import ./dataset { Cell, Dataset, Key, are_forced_together, is_covered, is_settled, is_tested_by }
import ./justification { Merge, account_for, are_joined, are_justified }
import ./matching
import ./newest
import ./newest_rules { follow_newest, spares_values, stays_in_where }
import ./numbering { Numbering }

// `cells` has the values of each of the numbering's rows. A link there is the position of a row.
pub data Merged { numbering: Numbering, cells: List<List<Cell>>, merges: List<Merge> }

pub data Pair { one: Size, other: Size }

// Whether each mark names two of the dataset's records.
pub spec fn are_in_range(marks: [Pair], data: Dataset) -> Bool {
  every mark in marks {
    mark.one < data.records.size and mark.other < data.records.size
  }
}

// `merges` would have joined the two records of each of these marks.
pub data Conflict { marks: List<Pair>, merges: List<Merge> }

// Each mark is a pair of records that the user wants to keep separate.
pub fn merge(data: Dataset, marks: [Pair]) -> Merged {
  proved require are_in_range(marks, data)

  // It stops if the keys would join records that are marked as separate, and only then.
  claim fails == any mark in marks { are_forced_together(data, mark.one, mark.other) }
  claim if succeeds {
    every mark in marks {
      result.numbering.row_of[mark.one] != result.numbering.row_of[mark.other]
    }
  }

  // Every old record has exactly one new id.
  claim if succeeds { result.numbering.is_valid_for(data) }

  // The output satisfies every uniqueness rule.
  claim if succeeds { are_unique(data, result.numbering.rows, result.cells) }

  // Two records are merged if the keys force it, and only then.
  claim if succeeds {
    every one, row in result.numbering.row_of {
      every other, other_row in result.numbering.row_of {
        (row == other_row) == are_forced_together(data, one, other)
      }
    }
  }

  // Each value comes from one of the row's own records, and a reference follows its target.
  claim if succeeds {
    every position, row in result.numbering.rows {
      come_from(result.cells[position], data, row.sources, result.numbering.row_of)
    }
  }

  // An earlier record's values win, and blanks are filled from later ones. Then the listed columns
  // are taken from the newest.
  claim if succeeds {
    result.numbering.keeps_precedence() and any plain: List<List<Cell>> {
      are_plain(plain, data, result.numbering)
        and follow_newest(result.cells, plain, data, result.numbering)
    }
  }

  // No value gives way to a blank, and only a listed column's gives way at all.
  claim if succeeds {
    every position, row in result.numbering.rows {
      spares_values(result.cells[position], data, row.sources[0], result.numbering.row_of)
    }
  }

  // A live record's value in a key is never replaced by one that only a deleted record has.
  claim if succeeds {
    every position, row in result.numbering.rows {
      stays_in_where(result.cells[position], data, row.sources, result.numbering.row_of)
    }
  }

  // A column that's kept blank is never filled, and a blank that stays is the earliest record's
  // own.
  claim if succeeds {
    every position, row in result.numbering.rows {
      leave_blanks(result.cells[position], data, row.sources[0])
    }
  }

  // Each merge has a true reason that rests only on earlier ones, and they account for every row.
  claim if succeeds {
    are_justified(result.merges, data) and account_for(result.merges, result.numbering.row_of)
  }

  // The same goes for the merges behind a stop, which names just the marks that they join.
  claim if fails Conflict(conflict) {
    are_justified(conflict.merges, data) and every mark: Pair {
      conflict.marks.has(mark)
        == (marks.has(mark) and are_joined(conflict.merges, mark.one, mark.other))
    }
  }

  found = matching.find_duplicates(data)
  joined = marks.filter(mark => found.leaders[mark.one] == found.leaders[mark.other])
  if not joined.is_empty() { fail Conflict { marks: joined, merges: take found.merges } }

  numbered = numbering.number(data, found.leaders)
  prove is_settled(data, numbered.row_of) by {
    same_groups_are_settled(data, found.leaders, numbered.row_of)
  }

  cells = newest.take_newest(data, numbered, combine_rows(data, numbered))
  Merged { numbering: numbered, cells, merges: take found.merges }
}

fn combine_rows(data: Dataset, numbered: Numbering) -> List<List<Cell>> {
  proved require numbered.is_valid_for(data) and is_settled(data, numbered.row_of)
  claim are_unique(data, numbered.rows, result) and are_plain(result, data, numbered)

  var cells = List<List<Cell>>()
  for position, row in numbered.rows {
    invariant cells.size == position

    invariant every done in 0..position {
      every key in data.tables[numbered.rows[done].table].keys {
        is_inherited(cells[done], key, data, numbered.rows[done].sources, numbered.row_of)
      }
    }

    cells.push(combining.combine(data, row.sources, numbered.row_of))
  }

  prove every i, one in numbered.rows {
    every j, other in numbered.rows {
      every key in data.tables[one.table].keys {
        if i != j and one.table == other.table { not violate(cells[i], cells[j], key) }
      }
    }
  } by {
    inherited_keys_differ(data, numbered, i, j, cells[i], cells[j], key)
  }

  cells
}

// A record that all of its table's keys leave out, such as a deleted one, is joined to no other.
pub proof fn left_out_stays_alone(data: Dataset, record: Size, other: Size) {
  require record < data.records.size and other < data.records.size and other != record
  require every key in data.table_of(record).keys {
    not is_covered(data.records[record].cells, key)
  }

  claim if merge(data, []) returns merged {
    merged.numbering.row_of[record] != merged.numbering.row_of[other]
  }

  apart = range_list(0, data.records.size).map(at => if at == record { Size(1) } else { Size(0) })
  prove is_settled(data, apart)
  prove not are_forced_together(data, record, other)
}

// No merge moves a record into a key's "where" or out of it, so a live winner isn't deleted,
// unless `newest` lists one of those columns.
pub proof fn winner_stays_covered(data: Dataset, marks: [Pair], row: Size) {
  require are_in_range(marks, data)

  claim if merge(data, marks) returns merged and merged.numbering.rows.get(row) is some(made) {
    every key in data.tables[made.table].keys {
      if not any column: Size {
        is_tested_by(column, key) and data.tables[made.table].lists(column)
      } {
        is_covered(merged.cells[row], key) == is_covered(data.records[made.sources[0]].cells, key)
      }
    }
  }
}
