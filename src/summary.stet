// Puts into words what a run that succeeded has done.
import ./coverage
import ./dataset { Dataset }
import ./fills { Fill }
import ./merging { Merged }
import ./reasons
import ./warnings { Warnings }

// How much of each kind filled.csv and warnings.csv list. These are counted as the files are
// written, so that their lists needn't be kept or found again.
pub data Counts { filled: Int = 0, replaced: Int = 0, new_cycles: Int = 0, not_newest: Int = 0 }

pub fn count(filled: [Fill], warned: Warnings) -> Counts {
  Counts {
    filled: filled.count(fill => not fill.replaces),
    replaced: filled.count(fill => fill.replaces),
    new_cycles: warned.cycle_count,
    not_newest: warned.cells.count(warning => warning.kind is :not_newest),
  }
}

pub fn describe(data: Dataset, merged: Merged, counts: Counts) -> Text {
  Counts { filled, replaced, new_cycles, not_newest } = counts
  var text =
    "{data.records.size.with_noun("record")} became {merged.numbering.rows.size.with_commas()}."
  if filled > 0 {
    text.add("\nFilled {filled.with_noun("blank")}, listed in filled.csv.")
  }

  if replaced > 0 {
    text.add("\nReplaced {replaced.with_noun("value")}, listed in filled.csv.")
  }

  if new_cycles > 0 {
    text.add("\nMade {new_cycles.with_noun("new cycle")}, listed in warnings.csv.")
  }

  if not_newest > 0 {
    text.add("\nPassed over {not_newest.with_noun("newest value")}, listed in warnings.csv.")
  }

  for unmet in coverage.find_unmet(data) {
    table = reasons.quoted_if_unclear(data.tables[unmet.table].name)
    text.add("\nNo record of {table} in the {unmet.export.name} export ")
    text.add("meets the \"where\" of key {unmet.key + 1}.")
  }

  text
}
