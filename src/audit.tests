// Checks the reasons for a world's merges. The spec leaves their order open, so this reads that
// from reasons.txt, accepts only merges that are true when their turn comes, and then writes out
// all the text that should follow from them.
import json { quote }
import ./model { Collision }
import ./samples
import ./worlds { World }

// Returns the merges that reasons.txt lists, as far as each follows from those before it.
pub fn true_merges(world: World, reasons: Str) -> List<Collision> {
  var merges = List<Collision>()
  loop {
    listed = model.collisions(world, replay(world, merges))
      .filter(next => { reasons.contains(describe(world, merges, next)) })

    // One key's text may be the start of another's.
    merges.push(
      listed.max_by(next => next.key.columns.size + next.key.conditions.size) else return merges
    )
  }
}

// Makes these merges, leaving out any whose key doesn't match when its turn comes.
pub fn replay(world: World, merges: [Collision]) -> List<Size> {
  var groups = model.ungrouped(world)
  for merge in merges {
    if model.collide(world, merge.one, merge.other, merge.key, groups) {
      samples.join(edit groups, merge.one, merge.other)
    }
  }

  groups
}

pub fn reasons_text(world: World, merges: [Collision]) -> Text {
  groups = replay(world, merges)
  var sections = List<Text>()
  for position, entry in world.entries {
    sources = model.members(groups, position).map(member => label(world, member))
    if sources.size < 2 { continue }
    id = model.new_id(world, groups, position)
    var text = "{world.tables[entry.table].name} {id} is made of {sources.join(", ")}\n"
    for at, merge in merges {
      if groups[merge.one] == position { text.add(describe(world, merges[..at], merge)) }
    }

    sections.push(text)
  }

  sections.join("\n")
}

// What a stop should show, or none if no marked pair is joined. A merge belongs in the chain if
// some marked pair would stay apart without it.
pub fn stop_text(world: World, merges: [Collision]) -> Text? {
  joined = joined_marks(world, merges)
  if joined.is_empty() { return none }
  var text = "unite: the keys would join separate records, so nothing was written\n"
  text.add("These are marked as separate:\n")
  for (one, other) in joined { text.add("  {describe_join(world, merges, one, other)}\n") }
  text.add("This is the chain of reasons:\n")
  for at, merge in merges {
    if joined_marks(world, merges.filter(other => other != merge)) != joined {
      text.add(describe(world, merges[..at], merge))
    }
  }

  text
}

fn joined_marks(world: World, merges: [Collision]) -> List<(Size, Size)> {
  groups = replay(world, merges)
  world.marks.filter(((one, other)) => groups[one] == groups[other])
}

fn describe(world: World, earlier: [Collision], merge: Collision) -> Text {
  entry = world.entries[merge.one]
  var text = "  merge {earlier.size + 1}: {pair(world, merge.one, merge.other)} have the same\n"
  for column in merge.key.columns {
    targets =
      (model.target_of(world, merge.one, column), model.target_of(world, merge.other, column))
    shared = match targets {
      (some(a), some(b)) if a == b => "{table_name(world, a)} {label(world, a)}"
      (some(a), some(b)) => describe_join(world, earlier, a, b)
      else => describe_values(world, merge, column, ", ignoring case")
    }

    text.add("    {shown(world.tables[entry.table].columns[column].name)}: {shared}\n")
  }

  for (column, _) in merge.key.conditions {
    name = shown(world.tables[entry.table].columns[column].name)
    text.add("    where {name}: {describe_values(world, merge, column, "")}\n")
  }

  text
}

// `remark` follows two values that differ.
fn describe_values(world: World, merge: Collision, column: Size, remark: Str) -> Text {
  [one, other] = [merge.one, merge.other].map(entry => {
    value = world.entries[entry].values[column] else ""
    if model.is_blank(world, value) { "blank" } else { quote(value) }
  }) else panic("there are two")

  if one == other { one } else { "{one} and {other}{remark}" }
}

fn describe_join(world: World, merges: [Collision], one: Size, other: Size) -> Text {
  for count in 1..=merges.size {
    groups = replay(world, merges[..count])
    if groups[one] == groups[other] { return "{pair(world, one, other)}, joined by merge {count}" }
  }

  panic("these merges join the two")
}

fn pair(world: World, one: Size, other: Size) -> Text {
  "{table_name(world, one)} {label(world, min(one, other))} and {label(world, max(one, other))}"
}

fn table_name(world: World, entry: Size) -> Text { world.tables[world.entries[entry].table].name }

fn label(world: World, entry: Size) -> Text {
  "{world.entries[entry].export}:{shown(world.entries[entry].id)}"
}

// Of the ids and names that a world may have, just these need quotes.
fn shown(text: Str) -> Text {
  if text == "\"" or text.contains("\n") { quote(text) } else { text }
}

// The test of main would still pass if an edit to the generator made its worlds dull.
test "the generated worlds have the cases that matter" {
  var seen = Map<Text, Int>()
  for seed in 0..500 {
    world = worlds.generate(u64(seed))
    var merges = List<Collision>()
    while model.collisions(world, replay(world, merges)).first() is some(next) { merges.push(next) }
    groups = replay(world, merges)
    reasons = reasons_text(world, merges)
    if reasons.contains("joined by") { seen.increment("a chain reaction") }
    if reasons.contains(": blank") { seen.increment("blanks that match") }
    if reasons.lines().any(line => line.starts_with("    where ") and line.contains("blank and ")) {
      seen.increment("a where that's met in two ways")
    }

    if reasons.contains("ignoring case") { seen.increment("values that differ by case") }
    if stop_text(world, merges) is some(text) {
      seen.increment("a stop")
      if text.count("have the same") > 2 { seen.increment("a stop with a long chain") }
      if text.contains("first:line 3") { seen.increment("a stop at a record with no id") }
    } else if not world.marks.is_empty() {
      seen.increment("marks that nothing threatens")
    }

    summary = model.summary(world, groups)
    if summary.contains("Replaced") { seen.increment("a replaced value") }
    if summary.count("No record") > 2 { seen.increment("several wheres that no record meets") }
    if summary.contains("Passed over") { seen.increment("a cell that's not the newest") }
    for role in ["the key column", `the "by" column`, "the column"] {
      if model.null_refusal(world) is some(message) and message.contains(role) {
        seen.increment("a likely null in {role}")
      }
    }

    for position, entry in world.entries {
      is_left_out =
        world.tables[entry.table].keys.any(key => model.is_left_out(world, key, entry.values))
      if is_left_out and groups[position] != position { seen.increment("left out, but merged") }
      for column, kept in model.plain_values(world, groups, groups[position]) {
        (is_blank, is_kept_blank) =
          (model.is_blank(world, entry.values[column]), model.is_blank(world, kept))
        if groups[position] == position and is_blank and not is_kept_blank {
          seen.increment("a filled blank")
          if entry.values[column] is some(text) and text != "" {
            seen.increment("a spelled null that's filled")
          }
        }

        if is_kept_blank and not is_blank {
          is_asked = model.is_never_filled(world.tables[entry.table], column)
          seen.increment(
            if is_asked { "a blank that's kept" } else { "a blank that stays for a key's sake" }
          )
        }
      }
    }
  }

  expect seen.size == 19
  for _, count in seen { expect count >= 5 }
}

test "crowded worlds have clashes, some of which cause others" {
  var rounds = Map<Int, Int>()
  for seed in 0..400 {
    world = worlds.generate_crowded(u64(seed))
    groups = model.final_groups(world)
    var rows = model.wanted_rows(world, groups), count = 0
    loop {
      next = model.after_giving_way(world, groups, rows)
      if next == rows { break }
      rows = next
      count += 1
    }

    rounds.increment(min(count, 2))
  }

  expect rounds.size == 3
  for _, count in rounds { expect count >= 10 }
}

test "tangled worlds have old cycles and new ones, both short and long" {
  var seen = Map<(Bool, Int), Int>(), doubly_warned = 0
  for seed in 0..200 {
    world = worlds.generate_tangled(u64(seed))
    groups = model.final_groups(world)
    rows = model.merged_rows(world, groups)
    for earliest, values in rows {
      for column in 0..values.size {
        cycle = model.cycle_of(world, groups, rows, earliest, column) else continue
        is_new = model.new_cycle_of(world, groups, rows, earliest, column) is not none
        if cycle.min() == earliest { seen.increment((is_new, min(cycle.size, 3))) }
      }
    }

    lines = model.csv_files(world, groups)["warnings.csv"].lines().map(line => copy line)
    doubly_warned += lines.size - Set.of(lines.map(line => copy line.cut_last(',').0)).size
  }

  expect seen.size == 6 and doubly_warned > 0
  for _, count in seen { expect count >= 10 }
}
