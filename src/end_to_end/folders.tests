// Where the output may go, and that it's there in full or not at all.
import server/scenarios {
  check_all_or_nothing, check_concurrent, read_file, read_file_bytes, run_command, write_file,
}
import ./helpers { command, example, refused, with_example }

test "one folder can't be both exports" with scenarios {
  with_example(() => {
    again = each("north", "./north/", "south/../north")
    expect run_command("north {again} --schema schema.json --out out")
      == refused(2, "the exports north and {again} are the same folder")
    expect read_file("out/ids.csv") is none
  })
}

test "the output never replaces an export, or goes inside one" with scenarios {
  with_example(() => {
    (out, export) = each(
      ("north", "north"),
      ("north/new", "north"),
      ("south/new", "south"),
      ("south/new/", "south"),
      ("./north/../south/new", "south"),
    )
    expect run_command("north south --schema schema.json --out {out}")
      == refused(2, "{out}: --out has to be outside the export {export}")
    expect read_file("{export}/new/ids.csv") is none
    for (name, contents) in example { expect read_file_bytes(name) == contents }
  })
}

test "the output may be beside an export, even with a name that starts the same" with scenarios {
  with_example(() => {
    out = each("north2", "north/../out")
    expect run_command("north south --schema schema.json --out {out}").exit_code == 0
    for (name, contents) in example { expect read_file_bytes(name) == contents }
  })
}

test "the output never replaces a folder that has something in it" with scenarios {
  with_example(() => {
    write_file("out/notes", "mine")
    expect run_command(command) == refused(3, "can't create out: it already exists")
    expect read_file("out/notes") == "mine" and read_file("out/ids.csv") is none
  })
}

test "whatever fails, the output is there in full or not at all" with scenarios {
  with_example(() => check_all_or_nothing(command))
}

test "two runs at once don't mix their output" with scenarios {
  swapped = "south north --schema schema.json --out out"
  with_example(() => check_concurrent(command, swapped, busy: ["busy"]))
}
