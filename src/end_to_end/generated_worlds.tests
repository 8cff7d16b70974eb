// Compares all that a run writes and prints with a slow model, on generated worlds.
import server/scenarios { CommandResult, read_file, run_command, write_file }
import ./helpers { refused, with_empty_disk }
import ../audit
import ../model
import ../worlds { World }

// Runs the command on a world, without its marks and then with them, and compares all that it
// leaves with the model. If it's refused for a likely null, that's then declared to be text.
fn check_world(world: World) {
  for name, text in world.files { write_file(name, text) }
  if model.null_refusal(world) is some(message) {
    expect run_command("first second --schema schema --out out") == refused(2, message)
    return check_world(world.with_nulls_as_text())
  }

  groups = model.final_groups(world)
  stdout = model.summary(world, groups)
  expect run_command("first second --schema schema --out out") == CommandResult { stdout }

  merges = audit.true_merges(world, read_file("out/reasons.txt") else panic("the run succeeded"))
  expect audit.replay(world, merges) == groups
  var files = model.csv_files(world, groups)
  files["reasons.txt"] = audit.reasons_text(world, merges)
  for name, text in files { expect read_file("out/{name}") == text }

  marked = run_command("first second --schema schema --out marked --separate marks")
  if audit.stop_text(world, merges) is some(stderr) {
    expect marked == CommandResult { exit_code: 1, stderr }
    for name, _ in files { expect read_file("marked/{name}") is none }
  } else {
    expect marked == CommandResult { stdout }
    for name, text in files { expect read_file("marked/{name}") == text }
  }

  for name, text in world.files { expect read_file(name) == text }
}

// The new ids, the reasons, and what a run with the world's marks prints on standard error.
fn merges_of(world: World, out: Str) -> (Text?, Text?, Text) {
  for name, text in world.files { write_file(name, text) }
  expect run_command("first second --schema schema --out {out}").exit_code == 0
  marked = run_command("first second --schema schema --out {out}-marked --separate marks")
  (read_file("{out}/ids.csv"), read_file("{out}/reasons.txt"), marked.stderr)
}

test "the files and the stops are the model's, for any schema, text and marks" (seed: u64)
    with scenarios {
  with_empty_disk(() => check_world(worlds.generate(seed)))
}

test "the files are the model's where newest values clash, too" (seed: u64) with scenarios {
  with_empty_disk(() => check_world(worlds.generate_crowded(seed)))
}

test "the files are the model's where references form cycles, too" (seed: u64) with scenarios {
  with_empty_disk(() => check_world(worlds.generate_tangled(seed)))
}

test "newest changes neither the merges, the new ids nor the reasons" (seed: u64, is_crowded: Bool)
    with scenarios {
  with_empty_disk(() => {
    drawn = if is_crowded { worlds.generate_crowded(seed) } else { worlds.generate(seed) }
    world = if drawn.null is none { drawn.with_nulls_as_text() } else { drawn }
    expect merges_of(world, "with") == merges_of(world.without_newest(), "without")
  })
}
