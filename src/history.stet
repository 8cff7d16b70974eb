// Answers when two records became one. A merge is known by its position in the list.
part proofs/history

import ./dataset { Dataset }
import ./justification { Merge, are_joined, are_justified, first_joins }

// Replays the merges in a union-find that never shortens its paths, so each step up from a record
// was made later than the one below it. The smaller tree goes under the larger, to keep them short.
pub type History { pub readonly merges: List<Merge>, steps: List<Step?> }
  claim replays(@steps, @merges, @merges.size)

data Step { parent: Size, merge: Size }

pub fn History.new(data: Dataset, take merges: List<Merge>) -> History {
  proved require are_justified(merges, data)
  claim result.merges == old merges

  record_count = data.records.size
  var steps = List<Step?>.filled(record_count, none), sizes = List.filled(record_count, 1)
  for position, merge in merges {
    invariant steps.size == record_count and replays(steps, merges, position)

    var larger = root_of(steps, merge.one, proof_only(merges), proof_only(position))
    var smaller = root_of(steps, merge.other, proof_only(merges), proof_only(position))
    if sizes[larger] < sizes[smaller] { swap(edit larger, edit smaller) }
    steps[smaller] = Step { parent: larger, merge: position }
    sizes[larger] += sizes[smaller]
  }

  History { merges, steps }
}

fn root_of(
  steps: [Step?],
  record: Size,
  merges: ProofOnly<List<Merge>>,
  count: ProofOnly<Size>,
) -> Size {
  proved require replays(steps, merges, count)
  claim result < steps.size
    and steps[result] is none
    and are_joined(merges[..count], record, result)

  var at = record
  while steps[at] is some(step) { at = step.parent }

  at
}

// Returns the merge that made two records one, or none if they're the same record. They have to be
// in the same group.
pub fn History.joined_by(self, one: Size, other: Size) -> Size? {
  claim (result is none) == (one == other)
  claim if result is some(merge) { first_joins(@merges, merge, one, other) }

  var climber = one, waiter = other, latest: Size? = none
  while climber != waiter {
    invariant if latest is some(merge) {
      @has_climbed(one, other, climber, waiter, merge)
    } else {
      climber == one and waiter == other
    }

    if @leaves_before(waiter, climber) { swap(edit climber, edit waiter) }
    step = @steps[climber] else panic("the records are in the same group")

    // Until this step both were roots, and so were in different groups.
    prove every count in 0..=step.merge {
      is_root(@steps, climber, count)
        and is_root(@steps, waiter, count)
        and not are_joined(@merges[..count], climber, waiter)
    }

    climber = step.parent
    latest = step.merge
  }

  latest
}

fn History.leaves_before(self, one: Size, other: Size) -> Bool {
  step = @steps[one] else return false
  rival = @steps[other] else return true
  step.merge < rival.merge
}
