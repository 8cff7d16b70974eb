// Puts the reasons for merges into words.
import json
import ./chain { chain_behind }
import ./dataset { Cell, Dataset }
import ./history { History }
import ./justification { are_justified, first_joins }
import ./merging { Conflict, Merged }

// Each row that's made of several records, with the merges that made it. A merge names only the
// earlier ones that it directly needs, since spelling out every chain would take quadratic space.
pub fn for_every_merge(data: Dataset, merged: Merged) -> Text {
  proved require are_justified(merged.merges, data)

  history = History(data, merged.merges)
  var merges_of_row = List.filled(merged.numbering.rows.size, List<Size>())
  for position, merge in history.merges {
    merges_of_row[merged.numbering.row_of[merge.one]].push(position)
  }

  var text = ""
  for position, row in merged.numbering.rows {
    if merges_of_row[position].is_empty() { continue }
    if not text.is_empty() { text.add("\n") }
    sources = row.sources.map(record => label(data, record)).join(", ")
    text.add("{data.tables[row.table].name} {row.id} is made of {sources}\n")
    for merge in merges_of_row[position] { text.add(describe_merge(data, history, merge)) }
  }

  text
}

// The marks that would be joined, and just the merges that would do it.
pub fn for_conflict(data: Dataset, conflict: Conflict) -> Text {
  proved require are_justified(conflict.merges, data)
  claim before describe_join(_, one, other, cited) {
    first_joins(conflict.merges, cited, one, other)
  }

  history = History(data, conflict.merges)
  var text = "These are marked as separate:\n"
  for mark in conflict.marks {
    merge = history.joined_by(mark.one, mark.other) else panic("a mark has two different records")
    text.add("  {describe_join(data, mark.one, mark.other, merge)}\n")
  }

  text.add("This is the chain of reasons:\n")
  for merge in chain_behind(data, conflict.merges, conflict.marks) {
    text.add(describe_merge(data, history, merge))
  }

  text
}

// People count merges from 1.
fn name_of(merge: Size) -> Text { "merge {merge + 1}" }

fn describe_merge(data: Dataset, history: History, position: Size) -> Text {
  proved require are_justified(history.merges, data)

  // A merge that it cites is an earlier one, and is the one that joined those two records.
  claim before describe_join(_, one, other, cited) {
    cited < position and first_joins(history.merges, cited, one, other)
  }

  merge = history.merges[position]
  table = data.table_of(merge.one)
  var text = "  {name_of(position)}: {describe_pair(data, merge.one, merge.other)} have the same\n"
  earlier = data.records[min(merge.one, merge.other)].cells
  later = data.records[max(merge.one, merge.other)].cells
  for part in table.keys[merge.key].parts {
    shared = describe_match(data, history, earlier[part.column], later[part.column])
    text.add("    {quoted_if_unclear(table.columns[part.column])}: {shared}\n")
  }

  for condition in table.keys[merge.key].conditions {
    values = describe_values(earlier[condition.column], later[condition.column])
    text.add("    where {quoted_if_unclear(table.columns[condition.column])}: {values}\n")
  }

  text
}

fn describe_match(data: Dataset, history: History, one: Cell, other: Cell) -> Text {
  if one.is_blank() and other.is_blank() { return "blank" }
  match (one, other) {
    (:text(a), :text(b)) if a == b => quoted(a)
    (:text(a), :text(b)) => "{quoted(a)} and {quoted(b)}, ignoring case"
    (:link(a), :link(b)) => if history.joined_by(a, b) is some(merge) {
      describe_join(data, a, b, merge)
    } else {
      "{data.table_of(a).name} {label(data, a)}"
    }
    else => panic("merged records match in each column of their key")
  }
}

fn describe_values(one: Cell, other: Cell) -> Text {
  (a, b) = (describe_value(one), describe_value(other))
  if a == b { a } else { "{a} and {b}" }
}

fn describe_value(cell: Cell) -> Text {
  match cell {
    :null | :empty | :spelled_null(_) => "blank"
    :text(text) => quoted(text)
    :link(_) => panic("no link meets a condition")
  }
}

fn describe_join(data: Dataset, one: Size, other: Size, merge: Size) -> Text {
  "{describe_pair(data, one, other)}, joined by {name_of(merge)}"
}

fn describe_pair(data: Dataset, one: Size, other: Size) -> Text {
  "{data.table_of(one).name} {label(data, min(one, other))} and {label(data, max(one, other))}"
}

fn label(data: Dataset, position: Size) -> Text {
  record = data.records[position]
  "{record.export.name}:{quoted_if_unclear(record.id)}"
}

// It takes a space and a colon to pass for the start of another label, or of a column's value.
pub fn quoted_if_unclear(name: Str) -> Text {
  is_unclear = name.starts_with("\"")
    or (name.has(' ') and name.has(':'))
    or name.chars.any(c => c.is_unsafe_to_print())
  if is_unclear { quoted(name) } else { name }
}

// A JSON string that's safe to show. JSON itself lets through direction marks and some controls.
fn quoted(text: Str) -> Text {
  var escaped = ""
  for c in json.quote(text).chars {
    if c.is_unsafe_to_print() {
      for unit in "{c}".to_utf16() { escaped.add("\\u{Int(unit).hex(4)}") }
    } else {
      escaped.push_char(c)
    }
  }

  escaped
}
