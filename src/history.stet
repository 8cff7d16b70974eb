// Answers when and why two records became one. A merge is known by its position in the list.
import ./dataset { Dataset }
import ./justification { Merge }
import ./merging { Pair }

// Replays the merges in a union-find that never shortens its paths, so each step up from a record
// was made later than the one below it. The smaller tree goes under the larger, to keep them short.
pub type History { pub readonly merges: List<Merge>, steps: List<Step?> }

data Step { parent: Size, merge: Size }

pub fn History.new(record_count: Size, take merges: List<Merge>) -> History {
  var steps = List<Step?>.filled(record_count, none), sizes = List.filled(record_count, 1)
  for position, merge in merges {
    var larger = root_of(steps, merge.one), smaller = root_of(steps, merge.other)
    if sizes[larger] < sizes[smaller] { swap(edit larger, edit smaller) }
    steps[smaller] = Step { parent: larger, merge: position }
    sizes[larger] += sizes[smaller]
  }

  History { merges, steps }
}

fn root_of(steps: [Step?], record: Size) -> Size {
  var at = record
  while steps[at] is some(step) { at = step.parent }
  at
}

// Returns the merge that made two records one, or none if they're the same record. They have to be
// in the same group.
pub fn History.joined_by(self, one: Size, other: Size) -> Size? {
  var climber = one, waiter = other, latest: Size? = none
  while climber != waiter {
    if @leaves_before(waiter, climber) { swap(edit climber, edit waiter) }
    step = @steps[climber] else panic("the records are in the same group")
    climber = step.parent
    latest = step.merge
  }

  latest
}

fn History.leaves_before(self, one: Size, other: Size) -> Bool {
  step = @steps[one] else return false
  rival = @steps[other] else return true
  step.merge < rival.merge
}

// Returns, in order, the merges that it takes to join each of these pairs: those that lead from one
// record to the other, those that made their references match, and so on back to the first causes.
pub fn History.chain_behind(self, data: Dataset, pairs: [Pair]) -> List<Size> {
  var needed = Set<Size>(), seen = Set<Pair>(), pending = copy pairs
  while pending.pop() is some(pair) {
    if seen.has(pair) { continue }
    seen.add(pair)
    position = @joined_by(pair.one, pair.other) else continue

    // Each record of the pair was already joined to one end of that merge.
    merge = @merges[position]
    var near = merge.one, far = merge.other
    if @joined_by(pair.one, near) == position { swap(edit near, edit far) }
    pending.push(Pair { one: pair.one, other: near })
    pending.push(Pair { one: far, other: pair.other })

    needed.add(position)
    pending.extend(matched_references(data, merge))
  }

  needed.keys().sorted()
}

// The pairs of records that a merge's two records refer to in its key.
fn matched_references(data: Dataset, merge: Merge) -> List<Pair> {
  data.table_of(merge.one).keys[merge.key].filter_map(column => {
    :link(one) = data.records[merge.one].cells[column] else return none
    :link(other) = data.records[merge.other].cells[column] else return none
    Pair { one, other }
  })
}
