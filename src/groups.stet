// Divides records into groups that can be joined.

// Each group is named after one of its records, its leader. Unlike a usual union-find, this can say
// which records a join has moved, and so whose dependents need another look.
pub type Groups { pub readonly leaders: List<Size>, members: List<List<Size>> }
  claim @members.size == @leaders.size
  claim every record, leader in @leaders {
    leader < @leaders.size and @leaders[leader] == leader and @members[leader].has(record)
  }
  claim every leader, group in @members {
    every record in group { record < @leaders.size and @leaders[record] == leader }
  }

// Puts each record in a group of its own.
pub fn Groups.new(count: Size) -> Groups {
  claim result.leaders.size == count
  claim every record in 0..count { result.leaders[record] == record }

  var leaders = List<Size>(), members = List<List<Size>>()
  for record in 0..count {
    leaders.push(record)
    members.push([record])
  }

  Groups { leaders, members }
}

// Joins the groups of two records, and returns the records whose leader has changed. Those are the
// smaller group's, so no record moves more than log n times.
pub fn Groups.join(edit self, one: Size, other: Size) -> List<Size> {
  require one < @leaders.size and other < @leaders.size and @leaders[one] != @leaders[other]
  spec was = old @leaders
  claim @leaders.size == was.size
  claim @leaders[one] == was[one] or @leaders[one] == was[other]
  claim every record in 0..was.size {
    is_joined = was[record] == was[one] or was[record] == was[other]
    @leaders[record] == if is_joined { @leaders[one] } else { was[record] }
  }

  claim every record in result { record < was.size }
  claim every record in 0..was.size { @leaders[record] == was[record] or result.has(record) }

  var larger = @leaders[one], smaller = @leaders[other]
  if @members[larger].size < @members[smaller].size { swap(edit larger, edit smaller) }
  moved = replace(edit @members[smaller], [])
  for record in moved { @leaders[record] = larger }
  @members[larger].extend(moved)
  moved
}

test "a join moves the smaller group" {
  var groups = Groups.new(4)
  expect groups.join(1, 2) == [2]
  expect groups.join(0, 2) == [0]
  expect groups.leaders == [1, 1, 1, 3]
}
