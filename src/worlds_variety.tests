// Checks that the generators in worlds.tests reach the cases that matter. The tests that compare
// the program with the model would still pass if an edit made their worlds dull.
import ./audit
import ./model { Collision }
import ./worlds

test "the generated worlds have the cases that matter" {
  var seen = Map<Text, Int>()
  for seed in 0..500 {
    world = worlds.generate(u64(seed))
    var merges = List<Collision>()
    while model.collisions(world, audit.replay(world, merges)).first() is some(next) {
      merges.push(next)
    }

    groups = audit.replay(world, merges)
    reasons = audit.reasons_text(world, merges)
    if reasons.contains("joined by") { seen.increment("a chain reaction") }
    if reasons.contains(": blank") { seen.increment("blanks that match") }
    if reasons.lines().any(line => line.starts_with("    where ") and line.contains("blank and ")) {
      seen.increment("a where that's met in two ways")
    }

    if reasons.contains("ignoring case") { seen.increment("values that differ by case") }
    if audit.stop_text(world, merges) is some(text) {
      seen.increment("a stop")
      if text.count("have the same") > 2 { seen.increment("a stop with a long chain") }
      if text.contains("first:line 3") { seen.increment("a stop at a record with no id") }
    } else if not world.marks.is_empty() {
      seen.increment("marks that nothing threatens")
    }

    summary = model.summary(world, groups)
    if summary.contains("Replaced") { seen.increment("a replaced value") }
    if summary.count("No record") > 2 { seen.increment("several wheres that no record meets") }
    if summary.contains("Passed over") { seen.increment("a cell that's not the newest") }
    for role in ["the key column", `the "by" column`, "the column"] {
      if model.null_refusal(world) is some(message) and message.contains(role) {
        seen.increment("a likely null in {role}")
      }
    }

    for position, entry in world.entries {
      is_left_out =
        world.tables[entry.table].keys.any(key => model.is_left_out(world, key, entry.values))
      if is_left_out and groups[position] != position { seen.increment("left out, but merged") }
      for column, kept in model.plain_values(world, groups, groups[position]) {
        (is_blank, is_kept_blank) =
          (model.is_blank(world, entry.values[column]), model.is_blank(world, kept))
        if groups[position] == position and is_blank and not is_kept_blank {
          seen.increment("a filled blank")
          if entry.values[column] is some(text) and text != "" {
            seen.increment("a spelled null that's filled")
          }
        }

        if is_kept_blank and not is_blank {
          is_asked = model.is_never_filled(world.tables[entry.table], column)
          seen.increment(
            if is_asked { "a blank that's kept" } else { "a blank that stays for a key's sake" }
          )
        }
      }
    }
  }

  expect seen.size == 19
  for _, count in seen { expect count >= 5 }
}

test "crowded worlds have clashes, some of which cause others" {
  var rounds = Map<Int, Int>()
  for seed in 0..400 {
    world = worlds.generate_crowded(u64(seed))
    groups = model.final_groups(world)
    var rows = model.wanted_rows(world, groups), count = 0
    loop {
      next = model.after_giving_way(world, groups, rows)
      if next == rows { break }
      rows = next
      count += 1
    }

    rounds.increment(min(count, 2))
  }

  expect rounds.size == 3
  for _, count in rounds { expect count >= 10 }
}

test "tangled worlds have old cycles and new ones, both short and long" {
  var seen = Map<(Bool, Int), Int>(), doubly_warned = 0
  for seed in 0..200 {
    world = worlds.generate_tangled(u64(seed))
    groups = model.final_groups(world)
    rows = model.merged_rows(world, groups)
    for earliest, values in rows {
      for column in 0..values.size {
        cycle = model.cycle_of(world, groups, rows, earliest, column) else continue
        is_new = model.new_cycle_of(world, groups, rows, earliest, column) is not none
        if cycle.min() == earliest { seen.increment((is_new, min(cycle.size, 3))) }
      }
    }

    lines = model.csv_files(world, groups)["warnings.csv"].lines().map(line => copy line)
    doubly_warned += lines.size - Set.of(lines.map(line => copy line.cut_last(',').0)).size
  }

  expect seen.size == 6 and doubly_warned > 0
  for _, count in seen { expect count >= 10 }
}
