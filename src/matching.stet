// Finds the records that the keys force together, following the chain reaction to its end.
//
// This is congruence closure. Each record is filed under the values of its keys, and joins whatever
// is filed there already. A join changes the values of the records that refer to it, so just those
// are filed again, and a deep chain costs no more than a wide one.
part proofs/matching

import ./dataset {
  Dataset, Key, are_forced_together, is_covered, is_settled, share_key, values_match,
}
import ./groups { Groups }
import ./justification { Merge, account_for, are_justified, follows_from }
import ./signatures { Signature, is_complete, is_signature, signature_of }

// `leaders` names each record's group by one of its records. `merges` are in the order they were
// made.
pub data Matching { leaders: List<Size>, merges: List<Merge> }

pub fn find_duplicates(data: Dataset) -> Matching {
  // No duplicates are left.
  claim is_settled(data, result.leaders)

  // Nothing is joined that didn't have to be.
  claim every record, leader in result.leaders { are_forced_together(data, record, leader) }
  claim every record, leader in result.leaders {
    data.records[leader].table == data.records[record].table
  }

  // Each merge has a true reason that rests only on earlier ones, and none goes unlisted.
  claim are_justified(result.merges, data) and account_for(result.merges, result.leaders)

  var matcher = Matcher.new(data)
  while not matcher.stale.is_empty() {
    invariant matcher.is_sound(data) and matcher.is_explained(data)
    invariant every record in 0..data.records.size { matcher.tracks_all(data, record) }

    round = replace(edit matcher.stale, Set())
    for record in round {
      invariant every other in 0..data.records.size {
        _rest.has(other) or matcher.tracks_all(data, other)
      }

      matcher.file(data, record)
    }
  }

  proof filed_is_settled(matcher, data)

  Matching { leaders: matcher.groups.leaders, merges: take matcher.merges }
}

// `filed` keeps signatures that a join has outdated. Those name a former leader, so nothing looks
// them up again. `stale` has the records that still have to be filed under their present values.
type Matcher {
  groups: Groups,
  dependents: List<List<Size>>,
  filed: Map<Signature, Size>,
  stale: Set<Size>,
  merges: List<Merge>,
}

fn Matcher.new(data: Dataset) -> Matcher {
  claim result.is_sound(data) and result.is_explained(data)
  claim every record in 0..data.records.size { result.stale.has(record) }

  var stale = Set<Size>()
  for record in 0..data.records.size { stale.add(record) }
  Matcher {
    groups: Groups.new(data.records.size),
    dependents: find_dependents(data),
    filed: Map(),
    stale,
    merges: [],
  }
}

// Lists, for each record, the records that refer to it.
fn find_dependents(data: Dataset) -> List<List<Size>> {
  claim lists_dependents(result, data)

  var dependents = List.filled(data.records.size, List<Size>())
  for position, record in data.records {
    for cell in record.cells {
      if cell is :link(target) { dependents[target].push(position) }
    }
  }

  dependents
}

fn Matcher.file(edit self, data: Dataset, record: Size) {
  proved require @is_sound(data) and @is_explained(data) and record < data.records.size
  claim @is_sound(data) and @tracks_all(data, record)
  claim @tracks_as_much_as(old self, data)
  claim @is_explained(data)

  for key in 0..data.table_of(record).keys.size {
    invariant every done in 0..key { @tracks(data, record, done) }

    @file_under(data, record, key)
  }
}

fn Matcher.file_under(edit self, data: Dataset, record: Size, key: Size) {
  proved require @is_sound(data) and @is_explained(data) and has_key(data, record, key)
  claim @is_sound(data) and @tracks(data, record, key)
  claim @tracks_as_much_as(old self, data)
  claim @is_explained(data)

  (table, cells) = (data.records[record].table, data.records[record].cells)
  signature = signature_of(data, table, key, cells, @groups.leaders) else return
  holder = @filed.get(signature) else {
    @filed[signature] = record
    return
  }

  if @groups.leaders[holder] != @groups.leaders[record] {
    proof shared_key_forces(data, holder, record, key, @groups.leaders)
    spec earlier = self
    @join(proof_only(data), Merge { one: holder, other: record, key })
    proof join_keeps_signature(earlier, self, data, signature, record, key)
    proof join_keeps_tracking(earlier, self, data)
  }
}

fn Matcher.join(edit self, data: ProofOnly<read Dataset>, merge: Merge) {
  proved require @is_sound(data) and are_forced_together(data, merge.one, merge.other)
  proved require data.records[merge.one].table == data.records[merge.other].table
  proved require @is_explained(data) and follows_from(@merges, merge, data)
  claim @is_sound(data) and @follows_join(old self, data)
  claim @groups.leaders[merge.one] == @groups.leaders[merge.other]
  claim @is_explained(data)

  spec earlier = self
  for moved in @groups.join(merge.one, merge.other) { @stale.extend(@dependents[moved]) }
  @merges.push(merge)
  proof one_more_merge(data, earlier.merges, merge, earlier.groups.leaders, @groups.leaders)
}
