// Finds the records that the keys force together, following the chain reaction to its end.
//
// This is congruence closure. Each record is filed under the values of its keys, and joins whatever
// is filed there already. A join changes the values of the records that refer to it, so just those
// are filed again, and a deep chain costs no more than a wide one.
import ./dataset { Cell, Dataset, are_forced_together, is_settled, share_key }
import ./groups { Groups }

// Two records that were joined because they share their table's key at position `key`.
pub data Merge { one: Size, other: Size, key: Size }

// `leaders` names each record's group by one of its records. `merges` are in the order they were
// made.
pub data Matching { leaders: List<Size>, merges: List<Merge> }

pub fn find_duplicates(data: Dataset) -> Matching {
  var matcher = Matcher.new(data)
  while not matcher.stale.is_empty() {
    round = replace(edit matcher.stale, Set())
    for record in round { matcher.file(data, record) }
  }

  Matching { leaders: matcher.groups.leaders, merges: take matcher.merges }
}

// The values that a record has for one of its table's keys.
data Signature { table: Size, key: Size, values: List<Cell> }

// `filed` keeps signatures that a join has outdated. Those name a former leader, so nothing looks
// them up again. `stale` has the records that still have to be filed under their present values.
type Matcher {
  groups: Groups,
  dependents: List<List<Size>>,
  filed: Map<Signature, Size>,
  stale: Set<Size>,
  merges: List<Merge>,
}

fn Matcher.new(data: Dataset) -> Matcher {
  var stale = Set<Size>()
  for record in 0..data.records.size { stale.add(record) }
  Matcher {
    groups: Groups.new(data.records.size),
    dependents: find_dependents(data),
    filed: Map(),
    stale,
    merges: [],
  }
}

// Lists, for each record, the records that refer to it.
fn find_dependents(data: Dataset) -> List<List<Size>> {
  var dependents = List.filled(data.records.size, List<Size>())
  for position, record in data.records {
    for cell in record.cells {
      if cell is :link(target) { dependents[target].push(position) }
    }
  }

  dependents
}

fn Matcher.file(edit self, data: Dataset, record: Size) {
  for key in 0..data.table_of(record).keys.size { @file_under(data, record, key) }
}

fn Matcher.file_under(edit self, data: Dataset, record: Size, key: Size) {
  signature = signature_of(data, record, key, @groups.leaders) else return
  holder = @filed.get(signature) else {
    @filed[signature] = record
    return
  }

  if @groups.leaders[holder] != @groups.leaders[record] {
    @join(Merge { one: holder, other: record, key })
  }
}

fn Matcher.join(edit self, merge: Merge) {
  for moved in @groups.join(merge.one, merge.other) { @stale.extend(@dependents[moved]) }
  @merges.push(merge)
}

// Returns none if part of the key is blank, since the record then matches nothing by that key.
fn signature_of(data: Dataset, record: Size, key: Size, leaders: [Size]) -> Signature? {
  cells = data.records[record].cells
  columns = data.table_of(record).keys[key]
  if columns.any(column => cells[column].is_blank()) { return none }
  values = columns.map(column => cells[column].resolved(leaders))
  Signature { table: data.records[record].table, key, values }
}
