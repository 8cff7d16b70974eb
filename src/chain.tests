import ./matching
import ./samples { Sketch }

// Replays only these merges, leaving out any whose key doesn't match when its turn comes.
fn replay(data: Dataset, merges: [Merge]) -> List<Size> {
  var groups = samples.ungrouped(data)
  for merge in merges {
    (one, other) = (data.records[merge.one], data.records[merge.other])
    if samples.collide(one.cells, other.cells, data.tables[one.table].keys[merge.key], groups) {
      samples.join(edit groups, merge.one, merge.other)
    }
  }

  groups
}

test "a chain is enough to join its pair, and has no merge to spare" (sketches: List<Sketch>) {
  data = samples.dataset_of(sketches)
  merges = matching.find_duplicates(data).merges
  for one, other in samples.model_groups(data) {
    chain = chain_behind(data, merges, [Pair { one, other }]).map(at => merges[at])
    groups = replay(data, chain)
    expect groups[one] == groups[other]
    for left_out in chain {
      without = replay(data, chain.filter(merge => merge != left_out))
      expect without[one] != without[other]
    }
  }
}
