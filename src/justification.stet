// A list of merges, and what it means for the reasons that it gives to be true.
import ./dataset { Cell, Dataset, KeyPart, is_covered, texts_match }

// Two records that were joined because they share their table's key at position `key`.
pub data Merge { one: Size, other: Size, key: Size }

// Names the group that a record is in once these merges have been made, and no others.
pub spec fn group_after(merges: [Merge], record: Size) -> Size {
  last = merges.last() else return record
  earlier = merges[..merges.size - 1]
  group = group_after(earlier, record)
  if group == group_after(earlier, last.other) { group_after(earlier, last.one) } else { group }
}

pub spec fn are_joined(merges: [Merge], one: Size, other: Size) -> Bool {
  group_after(merges, one) == group_after(merges, other)
}

// Whether two records are apart until the merge at this position, and are one from then on.
pub spec fn first_joins(merges: [Merge], position: Size, one: Size, other: Size) -> Bool {
  position < merges.size and every count in 0..=merges.size {
    are_joined(merges[..count], one, other) == (count > position)
  }
}

// Whether these merges put together just the records that have the same number in `groups`.
pub spec fn account_for(merges: [Merge], groups: [Size]) -> Bool {
  every one, group in groups {
    every other, other_group in groups { (group == other_group) == are_joined(merges, one, other) }
  }
}

// Whether each merge follows from those before it.
pub spec fn are_justified(merges: [Merge], data: Dataset) -> Bool {
  every position, merge in merges { follows_from(merges[..position], merge, data) }
}

// Whether a merge's records are in one table, are still apart after the earlier merges, are both
// covered by the key that it names, and by then match in each of its columns.
pub spec fn follows_from(earlier: [Merge], merge: Merge, data: Dataset) -> Bool {
  data.records.get(merge.one) is some(one)
    and data.records.get(merge.other) is some(other)
    and one.table == other.table
    and not are_joined(earlier, merge.one, merge.other)
    and data.tables[one.table].keys.get(merge.key) is some(key)
    and is_covered(one.cells, key)
    and is_covered(other.cells, key)
    and every part in key.parts {
      match_after(earlier, one.cells[part.column], other.cells[part.column], part)
    }
}

pub spec fn match_after(merges: [Merge], one: Cell, other: Cell, part: KeyPart) -> Bool {
  match (one, other) {
    (:text(a), :text(b)) => texts_match(a, b, part)
    (:link(a), :link(b)) => are_joined(merges, a, b)
    else => part.blanks_match and one.is_blank() and other.is_blank()
  }
}
