// Gives each group of records its new identifier.
import ./dataset { Dataset }

// A record of the output. `sources` are the old records that it's made of, in order of precedence.
pub data Row { table: Size, id: Size, sources: List<Size> }

// `row_of` has each old record's position in `rows`.
pub data Numbering { rows: List<Row>, row_of: List<Size> }

// Each old record is a source of exactly one row, which is in its table. No row is made of nothing,
// and no two rows of a table have the same id.
pub spec fn Numbering.is_valid_for(self, data: Dataset) -> Bool {
  @row_of.size == data.records.size
    and (every record, row in @row_of { row < @rows.size and @rows[row].sources.has(record) })
    and (every position, row in @rows {
      row.sources.size > 0 and every record in row.sources {
        record < @row_of.size
          and @row_of[record] == position
          and data.records[record].table == row.table
      }
    })
    and every j in 0..@rows.size {
      every i in 0..j {
        @rows[i].table != @rows[j].table or @rows[i].id < @rows[j].id
      }
    }
}

// Whether each row's sources are in the order of the dataset, which is their order of precedence.
pub spec fn Numbering.keeps_precedence(self) -> Bool {
  every row in @rows {
    every j in 0..row.sources.size {
      every i in 0..j { row.sources[i] < row.sources[j] }
    }
  }
}

// Numbers each table's groups from 1, in the order of their earliest records.
pub fn number(data: Dataset, leaders: [Size]) -> Numbering {
  proved require leaders.size == data.records.size
  proved require every record, leader in leaders {
    leader < leaders.size and data.records[leader].table == data.records[record].table
  }

  claim result.is_valid_for(data) and result.keeps_precedence()
  claim every i in 0..leaders.size {
    every j in 0..leaders.size {
      (result.row_of[i] == result.row_of[j]) == (leaders[i] == leaders[j])
    }
  }

  var rows = List<Row>(), row_of = List<Size>()
  var row_of_leader = List<Size?>.filled(leaders.size, none)
  var last_ids = List<Size>.filled(data.tables.size, 0)
  for record, leader in leaders {
    invariant row_of.size == record and row_of_leader.size == leaders.size
    invariant every done, row in row_of {
      row < rows.size and rows[row].sources.has(done) and row_of_leader[leaders[done]] == row
    }

    invariant every group, found in row_of_leader {
      if found is some(row) {
        row < rows.size and rows[row].table == data.records[group].table
      }
    }

    invariant every a, found in row_of_leader {
      every b, other in row_of_leader {
        if found is not none and found == other { a == b }
      }
    }

    invariant every row in rows { row.table < last_ids.size and row.id <= last_ids[row.table] }

    if row_of_leader[leader] is some(row) {
      rows[row].sources.push(record)
      row_of.push(row)
    } else {
      table = data.records[record].table
      last_ids[table] += 1
      row_of_leader[leader] = rows.size
      row_of.push(rows.size)
      rows.push(Row { table, id: last_ids[table], sources: [record] })
    }
  }

  Numbering { rows, row_of }
}
