// The tests in this folder run the real main on a simulated machine, with a file for each topic.
// This is what they share.
import csv
import server/scenarios { CommandResult, read_file, run_command, write_file }
import ../main

pub const example = embed "../../example/"
pub const command = "north south --schema schema.json --out out"
pub const example_summary = "12 records became 9.\nFilled 1 blank, listed in filled.csv.\n"

// Each report as it is when it lists nothing.
pub const no_losses = "table,new_id,column,kept,lost,lost_from\n"
pub const no_fills = "table,new_id,column,value,filled_from\n"
pub const no_warnings = "table,new_id,column,warning\n"

// The machine starts with the example's files, which `command` merges.
pub fn with_example(scene: fn()) {
  scenarios.run(main.main, autostart: false, files: example, scene)
}

pub fn with_empty_disk(scene: fn()) { scenarios.run(main.main, autostart: false, scene) }

// Merges two exports of one table, which both have this header.
pub fn run_on(schema: Str, table: Str, header: Str, first: Str, second: Str) -> CommandResult {
  write_file("schema.json", schema)
  write_file("first/{table}.csv", "{header}\n{first}")
  write_file("second/{table}.csv", "{header}\n{second}")
  run_command("first second --schema schema.json --out out")
}

pub fn refused(exit_code: u8, message: Str) -> CommandResult {
  CommandResult { exit_code, stderr: "unite: {message}\n" }
}

// The rows of one of the output's CSV files, without its header.
pub fn read_rows(name: Str) -> List<List<Text>> {
  text = read_file("out/{name}") else panic("the run succeeded")
  copy csv.rows(text, ',')[1..]
}
