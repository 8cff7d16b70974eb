// These tests run the real main on a simulated machine.
import server/scenarios {
  CommandResult, check_all_or_nothing, check_concurrent, read_file, read_file_bytes, run_command,
  write_file,
}

import ./audit
import ./dataset { Cell, Export, Record }
import ./end_to_end/helpers {
  command, example, example_summary, no_fills, no_losses, no_warnings, read_rows, refused, run_on,
  with_example,
}
import ./model
import ./samples { Sketch }
import ./worlds { World }

test "joining two companies joins their projects, and then those projects' tags" with scenarios {
  with_example(() => {
    expect run_command(command) == CommandResult { stdout: example_summary }
    expect read_file("out/tables/companies.csv") == """
      id,name,domain,tax_number
      1,Acme,acme.example,GB100
      2,Birch,birch.example,GB200
      3,Cedar,cedar.example,

      """
    expect read_file("out/tables/projects.csv") == """
      id,company_id,name,budget
      1,1,Website,5000
      2,2,Website,800
      3,3,Audit,1200

      """
    expect read_file("out/tables/tags.csv") == """
      id,project_id,label,color
      1,1,urgent,red
      2,2,urgent,red
      3,1,design,blue

      """
    expect read_file("out/ids.csv") == """
      table,export,old_id,new_id
      companies,first,1,1
      companies,first,2,2
      companies,second,1,3
      companies,second,7,1
      projects,first,10,1
      projects,first,11,2
      projects,second,3,1
      projects,second,4,3
      tags,first,100,1
      tags,first,101,2
      tags,second,1,1
      tags,second,2,3

      """
  })
}

test "duplicates inside one export are merged too" with scenarios {
  with_example(() => {
    write_file("north/tags.csv", "id,project_id,label,color\n1,11,x,\n2,11,x,\n")
    expect run_command(command).exit_code == 0
    expect (read_file("out/reasons.txt") else "").contains("""
      tags first:1 and first:2 have the same
          project_id: projects first:11
          label: "x"
      """)
  })
}

test "quotes, line breaks, nulls and empty texts come through as they were" with scenarios {
  with_example(() => {
    tags = "label,id,color,project_id\n\"a \"\"b\"\",\nc\",1,\"\",\n é ,2,,\n"
    write_file("north/tags.csv", tags)
    write_file("south/tags.csv", "id,project_id,label,color\n")
    expect run_command(command).exit_code == 0
    expect read_file("out/tables/tags.csv") == tags
  })
}

test "a table with no id is merged by its key, and isn't in the list of ids" with scenarios {
  with_example(() => {
    write_file("a/users.csv", "id,email\n5,ann\n")
    write_file("b/users.csv", "id,email\n5,bo\n6,ann\n")
    write_file("a/admins.csv", "user\n5\n")
    write_file("b/admins.csv", "user\n6\n5\n")
    write_file(
      "s",
      """
        \{"tables": \{
          "admins": \{"id": null, "references": \{"user": "users"}, "unique": [["user"]]},
          "users": \{"unique": [["email"]]}}}
        """,
    )
    expect run_command("a b --schema s --out out").exit_code == 0
    expect read_file("out/tables/admins.csv") == "user\n1\n2\n"
    expect read_file("out/ids.csv")
      == "table,export,old_id,new_id\nusers,first,5,1\nusers,second,5,2\nusers,second,6,1\n"
  })
}

test "bad input exits with 2, and writes nothing" with scenarios {
  with_example(() => {
    expect run_command("north west --schema schema.json --out out")
      == refused(2, "west: no such file or folder")
    write_file("south/tags.csv", "id,project_id,label,color\n1,10,urgent,red\n")
    expect run_command(command) == refused(
      2,
      `south/tags.csv, line 2: project_id is "10", but south/projects.csv has no such id`,
    )
    write_file("south/notes.csv", "id\n")
    expect run_command(command) == refused(2, `south: the schema has no table for "notes.csv"`)
    expect read_file("out/ids.csv") is none
  })
}

// The schema of the sample datasets.
const sample_schema = """
  \{"tables": \{
    "companies": \{
      "references": \{"company": "companies", "project": "projects"},
      "unique": [["name"], ["code", "project"]]},
    "projects": \{
      "references": \{"company": "companies", "project": "projects"},
      "unique": [["company", "name"], ["project", "code"], ["company", "project"]]}}}
  """

// Writes out a sample as an export, and adds its records to `all`.
fn write_export(export: Export, sketches: [Sketch], edit all: List<Record>) {
  sample = samples.dataset_of(sketches)
  for position, table in sample.tables {
    var text = "id,name,code,company,project\n"
    for record in sample.records.filter(record => record.table == position) {
      values = record.cells.map(cell => show(cell, target => sample.records[target].id))
      text.add("{record.id},{values.join(",")}\n")
    }

    write_file("{export.name}/{table.name}.csv", text)
  }

  moved = List<Size>.filled_by(sample.records.size, position => all.size + position)
  for record in sample.records {
    all.push(Record { ..record, export, cells: record.cells.map(cell => cell.resolved(moved)) })
  }
}

fn show(cell: Cell, id_of: fn(Size) -> Text) -> Text {
  match cell {
    :null | :empty => ""
    :spelled_null(spelling) => spelling.value
    :text(text) => text
    :link(target) => id_of(target)
  }
}

test "the written files agree with a slow model" (first: List<Sketch>, second: List<Sketch>)
    with scenarios {
  with_example(() => {
    var records = List<Record>()
    write_export(:first, first, edit records)
    write_export(:second, second, edit records)
    write_file("s", sample_schema)
    expect run_command("first second --schema s --out out").exit_code == 0

    data = Dataset { tables: samples.dataset_of([]).tables, records }
    groups = samples.model_groups(data)
    new_ids = groups.map(earliest => {
      is_counted = List<Bool>.filled_by(
        earliest + 1,
        at => groups[at] == at and records[at].table == records[earliest].table,
      )
      is_counted.count(it => it)
    })

    tables = data.tables.map(table => read_rows("tables/{table.name}.csv"))
    expect tables.sum(rows => rows.size) == Set.of(groups).size

    var ids = List<List<Text>>(), lost = List<List<Text>>()
    for position, record in records {
      (table, new_id) = (data.tables[record.table], "{new_ids[position]}")
      ids.push([table.name, record.export.name, record.id, new_id])
      row = tables[record.table][new_ids[position] - 1]
      expect row[0] == new_id
      for column, cell in record.cells {
        (kept, value) = (row[column + 1], show(cell, target => "{new_ids[target]}"))
        if value == "" or value == kept { continue }
        expect groups[position] != position  // The earliest record's values win.
        lost.push([
          table.name,
          new_id,
          table.columns[column],
          kept,
          value,
          "{record.export.name}:{record.id}",
        ])
      }
    }

    expect read_rows("ids.csv").sorted() == ids.sorted()
    expect read_rows("lost.csv").sorted() == lost.sorted()
    for position, table in data.tables {
      for key in table.keys {
        values = tables[position]
          .map(row => key.parts.map(part => row[part.column + 1]))
          .filter(it => not it.has(""))
        expect Set.of(values).size == values.size
      }
    }
  })
}

// Runs the command on a world, without its marks and then with them, and compares all that it
// leaves with the model. If it's refused for a likely null, that's then declared to be text.
fn check_world(world: World) {
  for name, text in world.files { write_file(name, text) }
  if model.null_refusal(world) is some(message) {
    expect run_command("first second --schema schema --out out") == refused(2, message)
    return check_world(world.with_nulls_as_text())
  }

  groups = model.final_groups(world)
  stdout = model.summary(world, groups)
  expect run_command("first second --schema schema --out out") == CommandResult { stdout }

  merges = audit.true_merges(world, read_file("out/reasons.txt") else panic("the run succeeded"))
  expect audit.replay(world, merges) == groups
  var files = model.csv_files(world, groups)
  files["reasons.txt"] = audit.reasons_text(world, merges)
  for name, text in files { expect read_file("out/{name}") == text }

  marked = run_command("first second --schema schema --out marked --separate marks")
  if audit.stop_text(world, merges) is some(stderr) {
    expect marked == CommandResult { exit_code: 1, stderr }
    for name, _ in files { expect read_file("marked/{name}") is none }
  } else {
    expect marked == CommandResult { stdout }
    for name, text in files { expect read_file("marked/{name}") == text }
  }

  for name, text in world.files { expect read_file(name) == text }
}

test "the files and the stops are the model's, for any schema, text and marks" (seed: u64)
    with scenarios {
  scenarios.run(main, autostart: false, () => check_world(worlds.generate(seed)))
}

test "the files are the model's where newest values clash, too" (seed: u64) with scenarios {
  scenarios.run(main, autostart: false, () => check_world(worlds.generate_crowded(seed)))
}

test "the files are the model's where references form cycles, too" (seed: u64) with scenarios {
  scenarios.run(main, autostart: false, () => check_world(worlds.generate_tangled(seed)))
}

// The new ids, the reasons, and what a run with the world's marks prints on standard error.
fn merges_of(world: World, out: Str) -> (Text?, Text?, Text) {
  for name, text in world.files { write_file(name, text) }
  expect run_command("first second --schema schema --out {out}").exit_code == 0
  marked = run_command("first second --schema schema --out {out}-marked --separate marks")
  (read_file("{out}/ids.csv"), read_file("{out}/reasons.txt"), marked.stderr)
}

test "newest changes neither the merges, the new ids nor the reasons" (seed: u64, is_crowded: Bool)
    with scenarios {
  scenarios.run(main, autostart: false, () => {
    drawn = if is_crowded { worlds.generate_crowded(seed) } else { worlds.generate(seed) }
    world = if drawn.null is none { drawn.with_nulls_as_text() } else { drawn }
    expect merges_of(world, "with") == merges_of(world.without_newest(), "without")
  })
}
