import ./matching
import ./samples { Sketch }

test "two records are joined by the first merge that puts them in one group" (
  sketches: List<Sketch>,
) {
  data = samples.dataset_of(sketches)
  history = History(data, matching.find_duplicates(data).merges)
  var groups = samples.ungrouped(data)
  for position, merge in history.merges {
    ones = samples.ungrouped(data).filter(record => groups[record] == groups[merge.one])
    others = samples.ungrouped(data).filter(record => groups[record] == groups[merge.other])
    for one in ones {
      expect history.joined_by(one, one) is none
      for other in others {
        expect history.joined_by(one, other) == position
          and history.joined_by(other, one) == position
      }
    }

    samples.join(edit groups, merge.one, merge.other)
  }
}
