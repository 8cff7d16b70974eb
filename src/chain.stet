// Finds the merges that a stop has to show.
//
// No merge joins records that were one already, so the merges link each group into a tree, with one
// path between any two of its records. Paths overlap, and a stretch that has been walked is skipped
// from then on, so each merge is visited once however many paths need it.
import ./dataset { Dataset }
import ./justification { Merge, are_justified }
import ./merging { Pair }

// Returns, in order, the merges that it takes to join each of these marks: those that lead from one
// record to the other, those that made their references match, and so on back to the first causes.
// The merges have to join every mark.
pub fn chain_behind(data: Dataset, merges: [Merge], marks: [Pair]) -> List<Size> {
  proved require are_justified(merges, data)

  nodes = trees_of(data.records.size, merges)
  var shortcuts = Shortcuts.new(data.records.size), needed = List<Size>(), pending = copy marks
  while pending.pop() is some(pair) {
    var climber = shortcuts.follow(pair.one), waiter = shortcuts.follow(pair.other)
    while climber != waiter {
      // The deeper one is below the place where they meet, so its next step is on the path.
      if nodes[climber].depth < nodes[waiter].depth { swap(edit climber, edit waiter) }
      step = nodes[climber].up else panic("the records are in the same group")
      needed.push(step.merge)
      pending.extend(matched_references(data, merges[step.merge]))
      shortcuts.ahead[climber] = step.parent
      climber = shortcuts.follow(climber)
    }
  }

  needed.sorted()
}

// A record's place in its group's tree.
data Node { depth: Size = 0, up: Step? = none }
data Step { parent: Size, merge: Size }

// Hangs each group from its earliest record.
fn trees_of(record_count: Size, merges: [Merge]) -> List<Node> {
  var merges_of = List.filled(record_count, List<Size>())
  for position, merge in merges {
    merges_of[merge.one].push(position)
    merges_of[merge.other].push(position)
  }

  var nodes = List.filled(record_count, Node {}), pending = List<Size>()
  for root in 0..record_count {
    if nodes[root].up is none { pending.push(root) }
    while pending.pop() is some(parent) {
      for merge in merges_of[parent] {
        if nodes[parent].up?.merge == merge { continue }
        child = if merges[merge].one == parent { merges[merge].other } else { merges[merge].one }
        nodes[child] = Node { depth: nodes[parent].depth + 1, up: Step { parent, merge } }
        pending.push(child)
      }
    }
  }

  nodes
}

// For each record, `ahead` has one that it reaches by steps that have been walked, or else itself.
type Shortcuts { ahead: List<Size> }

fn Shortcuts.new(record_count: Size) -> Shortcuts {
  Shortcuts { ahead: List<Size>.filled_by(record_count, record => record) }
}

// Returns the top of the walked stretch above a record, and halves the way there for next time.
fn Shortcuts.follow(edit self, record: Size) -> Size {
  var at = record
  while @ahead[at] != at {
    @ahead[at] = @ahead[@ahead[at]]
    at = @ahead[at]
  }

  at
}

// The pairs of records that a merge's two records refer to in its key.
fn matched_references(data: Dataset, merge: Merge) -> List<Pair> {
  data.table_of(merge.one).keys[merge.key].parts.filter_map(part => {
    :link(one) = data.records[merge.one].cells[part.column] else return none
    :link(other) = data.records[merge.other].cells[part.column] else return none
    Pair { one, other }
  })
}
