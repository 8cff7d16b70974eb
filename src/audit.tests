// Checks the reasons for a world's merges. The spec leaves their order open, so this reads that
// from reasons.txt, accepts only merges that are true when their turn comes, and then writes out
// all the text that should follow from them.
import json { quote }
import ./model { Collision }
import ./samples
import ./worlds { World }

// Returns the merges that reasons.txt lists, as far as each follows from those before it.
pub fn true_merges(world: World, reasons: Str) -> List<Collision> {
  var merges = List<Collision>()
  loop {
    listed = model.collisions(world, replay(world, merges))
      .filter(next => { reasons.contains(describe(world, merges, next)) })

    // One key's text may be the start of another's.
    merges.push(
      listed.max_by(next => next.key.columns.size + next.key.conditions.size) else return merges
    )
  }
}

// Makes these merges, leaving out any whose key doesn't match when its turn comes.
pub fn replay(world: World, merges: [Collision]) -> List<Size> {
  var groups = model.ungrouped(world)
  for merge in merges {
    if model.collide(world, merge.one, merge.other, merge.key, groups) {
      samples.join(edit groups, merge.one, merge.other)
    }
  }

  groups
}

pub fn reasons_text(world: World, merges: [Collision]) -> Text {
  groups = replay(world, merges)
  var sections = List<Text>()
  for position, entry in world.entries {
    sources = model.members(groups, position).map(member => label(world, member))
    if sources.size < 2 { continue }
    id = model.new_id(world, groups, position)
    var text = "{world.tables[entry.table].name} {id} is made of {sources.join(", ")}\n"
    for at, merge in merges {
      if groups[merge.one] == position { text.add(describe(world, merges[..at], merge)) }
    }

    sections.push(text)
  }

  sections.join("\n")
}

// What a stop should show, or none if no marked pair is joined. A merge belongs in the chain if
// some marked pair would stay apart without it.
pub fn stop_text(world: World, merges: [Collision]) -> Text? {
  joined = joined_marks(world, merges)
  if joined.is_empty() { return none }
  var text = "unite: the keys would join separate records, so nothing was written\n"
  text.add("These are marked as separate:\n")
  for (one, other) in joined { text.add("  {describe_join(world, merges, one, other)}\n") }
  text.add("This is the chain of reasons:\n")
  for at, merge in merges {
    if joined_marks(world, merges.filter(other => other != merge)) != joined {
      text.add(describe(world, merges[..at], merge))
    }
  }

  text
}

fn joined_marks(world: World, merges: [Collision]) -> List<(Size, Size)> {
  groups = replay(world, merges)
  world.marks.filter(((one, other)) => groups[one] == groups[other])
}

fn describe(world: World, earlier: [Collision], merge: Collision) -> Text {
  entry = world.entries[merge.one]
  var text = "  merge {earlier.size + 1}: {pair(world, merge.one, merge.other)} have the same\n"
  for column in merge.key.columns {
    targets =
      (model.target_of(world, merge.one, column), model.target_of(world, merge.other, column))
    shared = match targets {
      (some(a), some(b)) if a == b => "{table_name(world, a)} {label(world, a)}"
      (some(a), some(b)) => describe_join(world, earlier, a, b)
      else => describe_values(world, merge, column, ", ignoring case")
    }

    text.add("    {shown(world.tables[entry.table].columns[column].name)}: {shared}\n")
  }

  for (column, _) in merge.key.conditions {
    name = shown(world.tables[entry.table].columns[column].name)
    text.add("    where {name}: {describe_values(world, merge, column, "")}\n")
  }

  text
}

// `remark` follows two values that differ.
fn describe_values(world: World, merge: Collision, column: Size, remark: Str) -> Text {
  [one, other] = [merge.one, merge.other].map(entry => {
    value = world.entries[entry].values[column] else ""
    if model.is_blank(world, value) { "blank" } else { quote(value) }
  }) else panic("there are two")

  if one == other { one } else { "{one} and {other}{remark}" }
}

fn describe_join(world: World, merges: [Collision], one: Size, other: Size) -> Text {
  for count in 1..=merges.size {
    groups = replay(world, merges[..count])
    if groups[one] == groups[other] { return "{pair(world, one, other)}, joined by merge {count}" }
  }

  panic("these merges join the two")
}

fn pair(world: World, one: Size, other: Size) -> Text {
  "{table_name(world, one)} {label(world, min(one, other))} and {label(world, max(one, other))}"
}

fn table_name(world: World, entry: Size) -> Text { world.tables[world.entries[entry].table].name }

fn label(world: World, entry: Size) -> Text {
  "{world.entries[entry].export}:{shown(world.entries[entry].id)}"
}

// Of the ids and names that a world may have, just these need quotes.
fn shown(text: Str) -> Text {
  if text == "\"" or text.contains("\n") { quote(text) } else { text }
}
