// Answers when and why two records became one. A merge is known by its position in the list.
import ./matching { Merge }

// Replays the merges in a union-find that never shortens its paths, so each step up from a record
// was made later than the one below it. The smaller tree goes under the larger, to keep them short.
pub type History { pub readonly merges: List<Merge>, steps: List<Step?> }

data Step { parent: Size, merge: Size }

pub fn History.new(record_count: Size, take merges: List<Merge>) -> History {
  var steps = List<Step?>.filled(record_count, none), sizes = List.filled(record_count, 1)
  for position, merge in merges {
    var larger = root_of(steps, merge.one), smaller = root_of(steps, merge.other)
    if sizes[larger] < sizes[smaller] { swap(edit larger, edit smaller) }
    steps[smaller] = Step { parent: larger, merge: position }
    sizes[larger] += sizes[smaller]
  }

  History { merges, steps }
}

fn root_of(steps: [Step?], record: Size) -> Size {
  var at = record
  while steps[at] is some(step) { at = step.parent }
  at
}

// Returns the merge that made two records one, or none if they're the same record. They have to be
// in the same group.
pub fn History.joined_by(self, one: Size, other: Size) -> Size? {
  var climber = one, waiter = other, latest: Size? = none
  while climber != waiter {
    if @leaves_before(waiter, climber) { swap(edit climber, edit waiter) }
    step = @steps[climber] else panic("the records are in the same group")
    climber = step.parent
    latest = step.merge
  }

  latest
}

fn History.leaves_before(self, one: Size, other: Size) -> Bool {
  step = @steps[one] else return false
  rival = @steps[other] else return true
  step.merge < rival.merge
}
