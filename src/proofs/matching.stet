part of matching

spec fn has_key(data: Dataset, record: Int, key: Int) -> Bool {
  0 <= record < data.records.size and 0 <= key < data.tables[data.records[record].table].keys.size
}

spec fn key_at(data: Dataset, record: Int, key: Int) -> Key {
  require has_key(data, record, key)

  data.tables[data.records[record].table].keys[key]
}

spec fn is_of_record(
  signature: Signature,
  data: Dataset,
  record: Int,
  key: Int,
  leaders: [Size],
) -> Bool {
  data.records.get(record) is some(found)
    and is_signature(signature, data, found.table, key, found.cells, leaders)
}

// Unlike `is_of_record`, this stays true after a join.
spec fn matches(signature: Signature, data: Dataset, record: Int, leaders: [Size]) -> Bool {
  has_key(data, record, signature.key)
    and is_covered(data.records[record].cells, key_at(data, record, signature.key))
    and signature.table == data.records[record].table
    and signature.values.size == key_at(data, record, signature.key).parts.size
    and every i, part in key_at(data, record, signature.key).parts {
      values_match(data.records[record].cells[part.column], signature.values[i], part, leaders)
    }
}

spec fn lists_dependents(dependents: [List<Size>], data: Dataset) -> Bool {
  dependents.size == data.records.size
    and (every listed in dependents {
      every record in listed { record < data.records.size }
    })
    and every position, record in data.records {
      every cell in record.cells {
        if cell is :link(target) { dependents[target].has(position) }
      }
    }
}

spec fn only_forced(data: Dataset, leaders: [Size]) -> Bool {
  leaders.size == data.records.size and every record, leader in leaders {
    are_forced_together(data, record, leader)
      and data.records[leader].table == data.records[record].table
  }
}

spec fn Matcher.is_sound(self, data: Dataset) -> Bool {
  only_forced(data, @groups.leaders)
    and lists_dependents(@dependents, data)
    and (every record in @stale { record < data.records.size })
    and every signature, holder in @filed { matches(signature, data, holder, @groups.leaders) }
}

spec fn Matcher.is_explained(self, data: Dataset) -> Bool {
  opaque
  are_justified(@merges, data) and account_for(@merges, @groups.leaders)
}

// Whether a record is in the group that's filed under its present values for a key.
spec fn Matcher.is_filed(self, data: Dataset, record: Int, key: Int) -> Bool {
  any signature, holder in @filed {
    is_of_record(signature, data, record, key, @groups.leaders)
      and @groups.leaders.get(holder) == @groups.leaders.get(record)
  }
}

// Whether one key of a record has been dealt with, or will be.
spec fn Matcher.tracks(self, data: Dataset, record: Size, key: Int) -> Bool {
  @stale.has(record)
    or not has_key(data, record, key)
    or not is_complete(data.records[record].cells, key_at(data, record, key))
    or @is_filed(data, record, key)
}

spec fn Matcher.tracks_all(self, data: Dataset, record: Size) -> Bool {
  every key: Size { @tracks(data, record, key) }
}

spec fn Matcher.tracks_as_much_as(self, earlier: Matcher, data: Dataset) -> Bool {
  every record: Size {
    every key: Size {
      if earlier.tracks(data, record, key) { @tracks(data, record, key) }
    }
  }
}

// Whether groups have only grown, and every record that refers to one that moved is now stale.
spec fn Matcher.follows_join(self, earlier: Matcher, data: Dataset) -> Bool {
  (was, now) = (earlier.groups.leaders, @groups.leaders)
  identical(@filed, earlier.filed)
    and was.size == data.records.size
    and now.size == was.size
    and (every record in earlier.stale { @stale.has(record) })
    and (every record in 0..was.size { now[was[record]] == now[record] })
    and every position, record in data.records {
      every cell in record.cells {
        if cell is :link(target) { now[target] == was[target] or @stale.has(position) }
      }
    }
}

proof fn join_keeps_signature(
  earlier: Matcher,
  later: Matcher,
  data: Dataset,
  signature: Signature,
  record: Size,
  key: Int,
) {
  require later.follows_join(earlier, data)
  claim if is_of_record(signature, data, record, key, earlier.groups.leaders) {
    later.stale.has(record) or is_of_record(signature, data, record, key, later.groups.leaders)
  }
}

proof fn join_keeps_tracking(earlier: Matcher, later: Matcher, data: Dataset) {
  require later.follows_join(earlier, data)
  claim later.tracks_as_much_as(earlier, data)
}

proof fn shared_key_forces(data: Dataset, one: Size, other: Size, key: Size, leaders: [Size]) {
  require only_forced(data, leaders) and has_key(data, one, key) and other < data.records.size
  require data.records[one].table == data.records[other].table
  require share_key(
    data.records[one].cells,
    data.records[other].cells,
    data.tables[data.records[one].table].keys[key],
    leaders,
  )
  claim are_forced_together(data, one, other)
}

proof fn one_more_merge(data: Dataset, merges: [Merge], merge: Merge, was: [Size], now: [Size]) {
  require are_justified(merges, data) and account_for(merges, was)
  require follows_from(merges, merge, data)
  require merge.one < was.size and merge.other < was.size and now.size == was.size
  require now[merge.one] == was[merge.one] or now[merge.one] == was[merge.other]
  require every record in 0..was.size {
    is_joined = was[record] == was[merge.one] or was[record] == was[merge.other]
    now[record] == if is_joined { now[merge.one] } else { was[record] }
  }

  claim are_justified(merges + [merge], data) and account_for(merges + [merge], now)
}

proof fn filed_is_settled(matcher: Matcher, data: Dataset) {
  require matcher.is_sound(data) and matcher.stale.is_empty()
  require every record in 0..data.records.size { matcher.tracks_all(data, record) }
  claim is_settled(data, matcher.groups.leaders)

  leaders = matcher.groups.leaders
  prove every i, one in data.records {
    every j, other in data.records {
      every key, columns in data.tables[one.table].keys {
        if one.table == other.table and share_key(one.cells, other.cells, columns, leaders) {
          leaders[i] == leaders[j]
        }
      }
    }
  } by {
    duplicates_are_filed_together(matcher, data, i, j, key)
  }
}

proof fn duplicates_are_filed_together(
  matcher: Matcher,
  data: Dataset,
  one: Size,
  other: Size,
  key: Size,
) {
  require matcher.is_sound(data) and matcher.stale.is_empty()
  require has_key(data, one, key) and other < data.records.size
  require data.records[one].table == data.records[other].table
  require matcher.tracks(data, one, key) and matcher.tracks(data, other, key)
  require share_key(
    data.records[one].cells,
    data.records[other].cells,
    data.tables[data.records[one].table].keys[key],
    matcher.groups.leaders,
  )
  claim matcher.groups.leaders[one] == matcher.groups.leaders[other]

  leaders = matcher.groups.leaders
  prove every a, _ in matcher.filed {
    every b, _ in matcher.filed {
      if is_of_record(a, data, one, key, leaders) and is_of_record(b, data, other, key, leaders) {
        a == b
      }
    }
  }
}
