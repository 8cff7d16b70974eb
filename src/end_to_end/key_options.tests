// A key's ignore_case, blanks_match and where.
import server/scenarios { CommandResult, read_file, write_file }
import ./helpers { no_losses, refused, run_on, with_empty_disk }

test "ignore_case applies to its own key, and a spelling that loses is listed" with scenarios {
  with_empty_disk(() => {
    schema = `
      {"tables": {"users": {
        "unique": [{"columns": ["email"], "ignore_case": ["email"]}, {"columns": ["token"]}]
      }}}
      `
    first = "1,Ann@X,k1\n2,éva@x,k2\n3,weiß@x,ab\n"
    second = "1,ann@x,k1\n2,ÉVA@X,\n3,WEISS@X,AB\n4,eva@x,k4\n"
    expect run_on(schema, "users", "id,email,token", first, second)
      == CommandResult { stdout: "7 records became 5.\n" }
    expect read_file("out/tables/users.csv") == "id,email,token\n{first}4,WEISS@X,AB\n5,eva@x,k4\n"
    expect read_file("out/lost.csv")
      == "{no_losses}users,1,email,Ann@X,ann@x,second:1\nusers,2,email,éva@x,ÉVA@X,second:2\n"
    expect read_file("out/reasons.txt") == """
      users 1 is made of first:1, second:1
        merge 1: users first:1 and second:1 have the same
          email: "Ann@X" and "ann@x", ignoring case

      users 2 is made of first:2, second:2
        merge 2: users first:2 and second:2 have the same
          email: "éva@x" and "ÉVA@X", ignoring case

      """
  })
}

test "top folders with one name are merged if their blank parents match, and then what's in them"
    with scenarios {
  with_empty_disk(() => {
    schema = `
      {"null": "NULL", "tables": {
        "projects": {"unique": [["name"]]},
        "folders": {
          "references": {"project_id": "projects", "parent_id": "folders"},
          "unique": [
            {"columns": ["project_id", "parent_id", "name"], "blanks_match": ["parent_id"]}
          ]
        }
      }}
      `
    write_file("first/projects.csv", "id,name\n1,Website\n")
    write_file("second/projects.csv", "id,name\n5,Website\n")
    header = "id,project_id,parent_id,name"
    first = "1,1,,docs\n2,1,1,contracts\n3,,,docs\n"
    second = "6,5,7,contracts\n7,5,NULL,docs\n8,5,7,docs\n9,,,docs\n"
    expect run_on(schema, "folders", header, first, second)
      == CommandResult { stdout: "9 records became 6.\n" }
    expect read_file("out/tables/folders.csv") == "{header}\n{first}4,1,1,docs\n5,,,docs\n"
    expect read_file("out/lost.csv") == no_losses
    expect (read_file("out/reasons.txt") else "").contains("""
      merge 2: folders first:1 and second:7 have the same
          project_id: projects first:1 and second:5, joined by merge 1
          parent_id: blank
          name: "docs"
      """)
  })
}

test "a blank that can match is never filled, and no key is pieced together around it"
    with scenarios {
  with_empty_disk(() => {
    schema = `
      {"tables": {"users": {
        "unique": [
          ["email"],
          {"columns": ["team", "nick"], "blanks_match": ["team"], "ignore_case": ["team"]}
        ]
      }}}
      `
    header = "id,email,team,nick"
    first = "1,ann@x,Ops,\n2,bob@x,,\n3,rob@x,,bobby\n"
    expect run_on(schema, "users", header, first, "7,ann@x,OPS,annie\n8,bob@x,Ops,bobby\n")
      == CommandResult { stdout: "5 records became 3.\nFilled 1 blank, listed in filled.csv.\n" }
    expect read_file("out/tables/users.csv")
      == "{header}\n1,ann@x,Ops,annie\n2,bob@x,,\n3,rob@x,,bobby\n"
    expect read_file("out/lost.csv") == """
      table,new_id,column,kept,lost,lost_from
      users,1,team,Ops,OPS,second:7
      users,2,team,,Ops,second:8
      users,2,nick,,bobby,second:8

      """
  })
}

test "a project that where leaves out isn't merged, and nor are its tags" with scenarios {
  with_empty_disk(() => {
    schema = `
      {"tables": {
        "projects": {"unique": [{"columns": ["name"], "where": {"deleted_at": null}}]},
        "tags": {"references": {"project_id": "projects"}, "unique": [["project_id", "label"]]}
      }}
      `
    for export in ["first", "second"] {
      write_file("{export}/tags.csv", "id,project_id,label\n1,1,urgent\n2,2,urgent\n")
    }

    first = "1,Website,2026-01-05\n2,Website,\n3,Audit,\n"
    second = "1,Website,\"\"\n2,Website,2026-01-05\n3,Audit,2026-03-01\n"
    expect run_on(schema, "projects", "id,name,deleted_at", first, second)
      == CommandResult { stdout: "10 records became 8.\n" }
    expect read_file("out/reasons.txt") == """
      projects 2 is made of first:2, second:1
        merge 1: projects first:2 and second:1 have the same
          name: "Website"
          where deleted_at: blank

      tags 2 is made of first:2, second:1
        merge 2: tags first:2 and second:1 have the same
          project_id: projects first:2 and second:1, joined by merge 1
          label: "urgent"

      """
  })
}

test "a deleted user may merge by another key, and its email fills only a deleted user's blank"
    with scenarios {
  with_empty_disk(() => {
    schema = `
      {"tables": {"users": {
        "unique": [["staff_number"], {"columns": ["email"], "where": {"deleted_at": null}}]
      }}}
      `
    header = "id,staff_number,email,phone,deleted_at"
    first = "1,S1,,,\n2,S2,desk@x,,\n3,S3,,,2026-01-05\n"
    second = "7,S1,desk@x,555,2026-03-01\n8,S3,desk@x,,2026-01-05\n"
    stdout = """
      5 records became 3.
      Filled 2 blanks, listed in filled.csv.
      No record of users in the second export meets the "where" of key 2.

      """
    expect run_on(schema, "users", header, first, second) == CommandResult { stdout }
    expect read_file("out/tables/users.csv")
      == "{header}\n1,S1,,555,\n2,S2,desk@x,,\n3,S3,desk@x,,2026-01-05\n"
    expect read_file("out/lost.csv")
      == "{no_losses}users,1,email,,desk@x,second:7\nusers,1,deleted_at,,2026-03-01,second:7\n"
  })
}

test "a where text for a reference exits with 2" with scenarios {
  with_empty_disk(() => {
    schema = `
      {"tables": {
        "projects": {"unique": [["name"]]},
        "tags": {
          "references": {"project_id": "projects"},
          "unique": [{"columns": ["label"], "where": {"project_id": "1"}}]
        }
      }}
      `
    write_file("first/projects.csv", "id,name\n1,Website\n")
    write_file("second/projects.csv", "id,name\n1,Audit\n")
    message =
      `schema.json: table "tags": "where" can only have null for the reference "project_id", `
        + "since each export has its own ids"
    expect run_on(schema, "tags", "id,project_id,label", "1,1,urgent\n", "1,1,urgent\n")
      == refused(2, message)
  })
}
