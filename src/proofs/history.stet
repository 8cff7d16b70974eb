part of history

// Whether a record was still at the top of its tree after the first `count` merges.
spec fn is_root(steps: [Step?], record: Size, count: Int) -> Bool {
  record < steps.size and if steps[record] is some(step) { step.merge >= count }
}

// Whether the steps tell the story of the first `count` merges. Each merge has one step, which
// leads to a root in the same group, and at no time were two roots in one group.
spec fn replays(steps: [Step?], merges: [Merge], count: Int) -> Bool {
  0 <= count <= merges.size
    and (every record, found in steps {
      if found is some(step) {
        step.merge < count
          and is_root(steps, step.parent, step.merge + 1)
          and (every other in 0..steps.size {
            if other != record and steps[other] is some(rival) { rival.merge != step.merge }
          })
          and every later in step.merge + 1..=count {
            are_joined(merges[..later], record, step.parent)
          }
      }
    })
    and every time in 0..=count {
      every one in 0..steps.size {
        every other in 0..steps.size {
          if one != other and is_root(steps, one, time) and is_root(steps, other, time) {
            not are_joined(merges[..time], one, other)
          }
        }
      }
    }
}

// Whether two records were apart until this merge, and from then on were one exactly when the two
// that they've climbed to were.
spec fn History.has_climbed(
  self,
  one: Size,
  other: Size,
  climber: Size,
  waiter: Size,
  merge: Size,
) -> Bool {
  one != other
    and merge < @merges.size
    and (every count in 0..=merge { not are_joined(@merges[..count], one, other) })
    and is_root(@steps, climber, merge + 1)
    and is_root(@steps, waiter, merge + 1)
    and every count in merge + 1..=@merges.size {
      are_joined(@merges[..count], one, other) == are_joined(@merges[..count], climber, waiter)
    }
}
