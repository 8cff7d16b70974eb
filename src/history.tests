import ./matching
import ./samples { Sketch }

test "two records are joined by the first merge that puts them in one group" (
  sketches: List<Sketch>,
) {
  data = samples.dataset_of(sketches)
  history = History(data, matching.find_duplicates(data).merges)
  var groups = samples.ungrouped(data)
  for position, merge in history.merges {
    ones = samples.ungrouped(data).filter(record => groups[record] == groups[merge.one])
    others = samples.ungrouped(data).filter(record => groups[record] == groups[merge.other])
    for one in ones {
      expect history.joined_by(one, one) is none
      for other in others {
        expect history.joined_by(one, other) == position
          and history.joined_by(other, one) == position
      }
    }

    samples.join(edit groups, merge.one, merge.other)
  }
}

// Replays only these merges, leaving out any whose key doesn't match when its turn comes.
fn replay(data: Dataset, merges: [Merge]) -> List<Size> {
  var groups = samples.ungrouped(data)
  for merge in merges {
    (one, other) = (data.records[merge.one], data.records[merge.other])
    if samples.collide(one.cells, other.cells, data.tables[one.table].keys[merge.key], groups) {
      samples.join(edit groups, merge.one, merge.other)
    }
  }

  groups
}

test "a chain is enough to join its pair, and has no merge to spare" (sketches: List<Sketch>) {
  data = samples.dataset_of(sketches)
  history = History(data, matching.find_duplicates(data).merges)
  for one, other in samples.model_groups(data) {
    chain = history.chain_behind(data, [Pair { one, other }]).map(at => history.merges[at])
    groups = replay(data, chain)
    expect groups[one] == groups[other]
    for left_out in chain {
      without = replay(data, chain.filter(merge => merge != left_out))
      expect without[one] != without[other]
    }
  }
}
