// The records that are marked as separate, and the stop that they cause.
import server/scenarios { CommandResult, read_file, run_command, write_file }
import ./helpers { command, example_summary, refused, with_empty_disk, with_example }

fn run_with_marks(marks: Str) -> CommandResult {
  write_file("marks", "table,one,other\n{marks}\n")
  run_command("{command} --separate marks")
}

test "records that are marked as separate stop the run if they would be joined" with scenarios {
  with_example(() => {
    stderr = """
      unite: the keys would join separate records, so nothing was written
      These are marked as separate:
        tags first:100 and second:1, joined by merge 3
      This is the chain of reasons:
        merge 1: companies first:1 and second:7 have the same
          domain: "acme.example"
        merge 2: projects first:10 and second:3 have the same
          company_id: companies first:1 and second:7, joined by merge 1
          name: "Website"
        merge 3: tags first:100 and second:1 have the same
          project_id: projects first:10 and second:3, joined by merge 2
          label: "urgent"

      """
    expect run_command("{command} --separate separate.csv")
      == CommandResult { exit_code: 1, stderr }
    expect read_file("out/ids.csv") is none
  })
}

test "a third record can join a marked pair, and unrelated merges aren't shown" with scenarios {
  with_example(() => {
    write_file(
      "south/companies.csv",
      "id,name,domain,tax_number\n1,,birch.example,\n7,,acme.example,GB200\n",
    )
    stderr = """
      unite: the keys would join separate records, so nothing was written
      These are marked as separate:
        companies first:1 and first:2, joined by merge 3
      This is the chain of reasons:
        merge 2: companies first:1 and second:7 have the same
          domain: "acme.example"
        merge 3: companies first:2 and second:7 have the same
          tax_number: "GB200"

      """
    expect run_with_marks("companies,first:1,first:2") == CommandResult { exit_code: 1, stderr }
  })
}

test "a third record can join a marked pair by joining their parents" with scenarios {
  with_empty_disk(() => {
    schema = `
      {"tables": {
        "companies": {"unique": [["domain"], ["tax_number"]]},
        "projects": {"references": {"company_id": "companies"}, "unique": [["company_id", "name"]]}
      }}
      `
    write_file("s", schema)
    write_file("a/companies.csv", "id,domain,tax_number\n1,acme.example,GB1\n2,birch.example,GB2\n")
    write_file("a/projects.csv", "id,company_id,name\n10,1,Website\n11,2,Website\n")
    write_file("b/companies.csv", "id,domain,tax_number\n7,acme.example,GB2\n")
    write_file("b/projects.csv", "id,company_id,name\n")
    write_file("marks", "table,one,other\nprojects,first:10,first:11\n")
    stderr = """
      unite: the keys would join separate records, so nothing was written
      These are marked as separate:
        projects first:10 and first:11, joined by merge 3
      This is the chain of reasons:
        merge 1: companies first:1 and second:7 have the same
          domain: "acme.example"
        merge 2: companies first:2 and second:7 have the same
          tax_number: "GB2"
        merge 3: projects first:10 and first:11 have the same
          company_id: companies first:1 and first:2, joined by merge 2
          name: "Website"

      """
    expect run_command("a b --schema s --out out --separate marks")
      == CommandResult { exit_code: 1, stderr }
    expect read_file("out/ids.csv") is none
  })
}

test "a stop shows all of a key's options, and where compares exactly" with scenarios {
  with_empty_disk(() => {
    schema = `
      {"tables": {"folders": {
        "references": {"parent_id": "folders"},
        "unique": [
          {
            "columns": ["parent_id", "name"],
            "blanks_match": ["parent_id"],
            "ignore_case": ["name"],
            "where": {"deleted_at": null, "status": ["open", "held"]}
          }
        ]
      }}}
      `
    write_file("s", schema)
    header = "id,parent_id,name,status,deleted_at"
    write_file("a/folders.csv", "{header}\n1,,Docs,open,\n2,,Docs,Open,\n")
    write_file("b/folders.csv", "{header}\n7,,docs,held,\n")
    write_file("marks", "table,one,other\nfolders,first:2,second:7\nfolders,first:1,second:7\n")
    stderr = """
      unite: the keys would join separate records, so nothing was written
      These are marked as separate:
        folders first:1 and second:7, joined by merge 1
      This is the chain of reasons:
        merge 1: folders first:1 and second:7 have the same
          parent_id: blank
          name: "Docs" and "docs", ignoring case
          where deleted_at: blank
          where status: "open" and "held"

      """
    expect run_command("a b --schema s --out out --separate marks")
      == CommandResult { exit_code: 1, stderr }
  })
}

test "marks that nothing threatens change nothing" with scenarios {
  with_example(() => {
    expect run_with_marks("companies,first:1,second:1\ntags,first:100,first:101")
      == CommandResult { stdout: example_summary }
  })
}

test "a mark names a record with no id by its line" with scenarios {
  with_empty_disk(() => {
    schema = `
      {"tables": {
        "users": {"unique": [["email"]]},
        "admins": {"id": null, "references": {"user_id": "users"}, "unique": [["user_id"]]}
      }}
      `
    write_file("s", schema)
    write_file("a/users.csv", "id,email\n1,ann@x\n")
    write_file("a/admins.csv", "user_id\n1\n")
    write_file("b/users.csv", "id,email\n1,bob@x\n2,ann@x\n")
    write_file("b/admins.csv", "user_id\n1\n2\n")
    write_file("marks", "table,one,other\nadmins,first:line 2,second:line 2\n")
    expect run_command("a b --schema s --out out --separate marks")
      == CommandResult { stdout: "6 records became 4.\n" }
    expect read_file("out/tables/admins.csv") == "user_id\n1\n2\n"
  })
}

test "a mark that would protect nothing is refused" with scenarios {
  with_example(() => {
    expect run_with_marks("tag,first:100,second:1")
      == refused(2, `marks, line 2: the schema has no table "tag"`)
    expect run_with_marks("tags,first:100,1")
      == refused(2, `marks, line 2: "1" should be first:ID or second:ID`)
    expect run_with_marks("tags,first:1,second:1")
      == refused(2, `marks, line 2: tags has no record "first:1"`)
    expect run_with_marks("tags,,second:1")
      == refused(2, `marks, line 2: the column "one" is blank`)
    expect run_with_marks("tags,second:1,second:1")
      == refused(2, "marks, line 2: a record can't be separate from itself")
    write_file("marks", "tags,first:100,second:1\n")
    expect run_command("{command} --separate marks")
      == refused(2, `marks: there is no column "table"`)
    expect run_command("{command} --separate separate.csv --separate marks").exit_code == 2
  })
}
