// The columns that are taken from the newest record.
import server/scenarios { CommandResult, read_file, write_file }
import ./helpers { no_fills, read_rows, refused, run_on, with_empty_disk }

test "a newer record's values replace the earliest's, which are listed as lost" with scenarios {
  with_empty_disk(() => {
    schema = `
      {"tables": {"users": {
        "unique": [["email"]],
        "newest": {"by": "updated_at", "columns": ["phone", "updated_at"]}
      }}}
      `
    header = "id,email,name,phone,updated_at"
    others = "2,bob@x,Bob,222,2026-05-01\n3,cy@x,Cy,333,2026-02-01\n"
    second = "7,ann@x,Annie,999,2026-06-01\n8,bob@x,Bob,888,2026-04-01\n9,cy@x,Cy,777,2026-02-01\n"
    expect run_on(schema, "users", header, "1,ann@x,Ann,111,2026-01-01\n{others}", second)
      == CommandResult { stdout: "6 records became 3.\nReplaced 2 values, listed in filled.csv.\n" }
    expect read_file("out/tables/users.csv") == "{header}\n1,ann@x,Ann,999,2026-06-01\n{others}"
    expect read_file("out/filled.csv")
      == "{no_fills}users,1,phone,999,second:7\nusers,1,updated_at,2026-06-01,second:7\n"
    expect read_file("out/lost.csv") == """
      table,new_id,column,kept,lost,lost_from
      users,1,name,Ann,Annie,second:7
      users,1,phone,999,111,first:1
      users,1,updated_at,2026-06-01,2026-01-01,first:1
      users,2,phone,222,888,second:8
      users,2,updated_at,2026-05-01,2026-04-01,second:8
      users,3,phone,333,777,second:9

      """
  })
}

test "each column has its own newest record, and fills are counted apart from replacements"
    with scenarios {
  with_empty_disk(() => {
    schema = `
      {"null": "NULL", "tables": {"users": {
        "unique": [["email"]],
        "newest": {"by": "updated_at", "columns": ["phone", "title"]}
      }}}
      `
    header = "id,email,phone,title,updated_at"
    first = "1,ann@x,NULL,Clerk,2026-01-01\n2,bob@x,444,Clerk,NULL\n"
    second = "7,ann@x,222,Lead,2026-02-01\n8,ann@x,333,NULL,2026-03-01\n9,bob@x,555,,2025-01-01\n"
    stdout = """
      5 records became 2.
      Filled 2 blanks, listed in filled.csv.
      Replaced 2 values, listed in filled.csv.

      """
    expect run_on(schema, "users", header, first, second) == CommandResult { stdout }
    expect read_file("out/tables/users.csv")
      == "{header}\n1,ann@x,333,Lead,2026-01-01\n2,bob@x,555,Clerk,2025-01-01\n"
    expect read_file("out/filled.csv") == """
      table,new_id,column,value,filled_from
      users,1,phone,333,second:8
      users,1,title,Lead,second:7
      users,2,phone,555,second:9
      users,2,updated_at,2025-01-01,second:9

      """
  })
}

test "the newest value is credited to the earliest record that has it" with scenarios {
  with_empty_disk(() => {
    schema = `{"tables": {"t": {"unique": [["key"]], "newest": {"by": "at", "columns": ["x"]}}}}`
    expect run_on(schema, "t", "id,key,x,at", "1,k,old,2\n", "7,k,new,1\n8,k,new,3\n").exit_code
      == 0
    expect read_file("out/filled.csv") == "{no_fills}t,1,x,new,second:7\n"
  })
}

test "a table with no id may have newest, and an empty list takes nothing" with scenarios {
  with_empty_disk(() => {
    schema = `
      {"tables": {
        "projects": {"unique": [["name"]]},
        "users": {"unique": [["email"]], "newest": {"by": "email", "columns": []}},
        "members": {
          "id": null,
          "references": {"project_id": "projects", "user_id": "users"},
          "unique": [["project_id", "user_id"]],
          "newest": {"by": "changed_at", "columns": ["role"]}
        }
      }}
      `
    write_file("first/projects.csv", "id,name\n1,Website\n")
    write_file("second/projects.csv", "id,name\n3,Website\n")
    write_file("first/users.csv", "id,email\n1,ann@x\n")
    write_file("second/users.csv", "id,email\n7,ann@x\n")
    header = "project_id,user_id,role,changed_at"
    expect run_on(schema, "members", header, "1,1,viewer,2026-01-01\n", "3,7,admin,2026-06-01\n")
      == CommandResult { stdout: "6 records became 3.\nReplaced 1 value, listed in filled.csv.\n" }
    expect read_file("out/tables/members.csv") == "{header}\n1,1,admin,2026-01-01\n"
    expect read_file("out/filled.csv") == "{no_fills}members,1,role,admin,second:line 2\n"
  })
}

test "a key's value and a reference may be replaced, but not by one to the same new record"
    with scenarios {
  with_empty_disk(() => {
    schema = `
      {"tables": {
        "teams": {"unique": [["name"]]},
        "users": {
          "references": {"team_id": "teams"},
          "unique": [["staff_number"], ["email"]],
          "newest": {"by": "updated_at", "columns": ["email", "team_id"]}
        }
      }}
      `
    write_file("first/teams.csv", "id,name\n1,Ops\n2,Legal\n")
    write_file("second/teams.csv", "id,name\n5,Ops\n6,Sales\n")
    header = "id,staff_number,email,team_id,updated_at"
    first = "1,S1,ann@old,1,2026-01-01\n2,S2,bob@x,2,2026-01-01\n"
    second = "7,S1,ann@new,5,2026-06-01\n8,,ann@old,6,2025-06-01\n9,S2,bob@x,6,2026-06-01\n"
    expect run_on(schema, "users", header, first, second)
      == CommandResult { stdout: "9 records became 5.\nReplaced 2 values, listed in filled.csv.\n" }
    expect read_file("out/tables/users.csv")
      == "{header}\n1,S1,ann@new,1,2026-01-01\n2,S2,bob@x,3,2026-01-01\n"
    expect read_file("out/filled.csv")
      == "{no_fills}users,1,email,ann@new,second:7\nusers,2,team_id,3,second:9\n"
  })
}

test "all of a key's columns may be replaced together" with scenarios {
  with_empty_disk(() => {
    schema = `
      {"tables": {"users": {
        "unique": [["email"], ["team", "nick"]],
        "newest": {"by": "updated_at", "columns": ["team", "nick"]}
      }}}
      `
    header = "id,email,team,nick,updated_at"
    first = "1,ann@x,Ops,ann,2026-01-01\n2,bob@x,Ops,bob,2026-01-01\n"
    second = "7,ann@x,Ops,annie,2026-06-01\n8,bob@x,Sales,rob,2026-06-01\n"
    expect run_on(schema, "users", header, first, second)
      == CommandResult { stdout: "4 records became 2.\nReplaced 3 values, listed in filled.csv.\n" }
    expect read_file("out/tables/users.csv")
      == "{header}\n1,ann@x,Ops,annie,2026-01-01\n2,bob@x,Sales,rob,2026-01-01\n"
  })
}

test "a newest value that would break a key is listed as lost, and the others are still taken"
    with scenarios {
  with_empty_disk(() => {
    schema = `
      {"tables": {"users": {
        "unique": [["email"], ["team", "nick"]],
        "newest": {"by": "at", "columns": ["nick", "phone"]}
      }}}
      `
    header = "id,email,team,nick,phone,at"
    bob = "2,bob@x,Ops,bob,222,1\n"
    stdout = """
      3 records became 2.
      Replaced 1 value, listed in filled.csv.
      Passed over 1 newest value, listed in warnings.csv.

      """
    expect run_on(
      schema,
      "users",
      header,
      "1,ann@x,Ops,ann,111,1\n{bob}",
      "7,ann@x,Sales,bob,999,2\n",
    ) == CommandResult { stdout }
    expect read_file("out/tables/users.csv") == "{header}\n1,ann@x,Ops,ann,999,1\n{bob}"
    expect read_file("out/lost.csv") == """
      table,new_id,column,kept,lost,lost_from
      users,1,team,Ops,Sales,second:7
      users,1,nick,ann,bob,second:7
      users,1,phone,999,111,first:1
      users,1,at,1,2,second:7

      """
  })
}

test "a live user doesn't get a deleted one's email, though that record is the newest"
    with scenarios {
  with_empty_disk(() => {
    schema = `
      {"tables": {"users": {
        "unique": [["staff_number"], {"columns": ["email"], "where": {"deleted_at": null}}],
        "newest": {"by": "updated_at", "columns": ["email", "phone"]}
      }}}
      `
    header = "id,staff_number,email,phone,deleted_at,updated_at"
    first = """
      1,S1,bob@x,111,,2026-01-01
      2,S2,,222,,2026-01-01
      3,S3,cy@old,333,,2026-01-01
      4,S4,gone-4@x,444,2026-01-01,2026-01-01
      """
    second = """
      5,S1,gone-5@x,999,2026-06-01,2026-06-01
      6,S2,gone-6@x,222,2026-06-01,2026-06-01
      7,S3,gone-7@x,333,2026-06-01,2026-06-01
      8,S3,cy@new,333,,2026-03-01
      9,S4,gone-9@x,444,2026-06-01,2026-06-01
      """
    stdout = """
      9 records became 4.
      Replaced 3 values, listed in filled.csv.
      Passed over 3 newest values, listed in warnings.csv.

      """
    expect run_on(schema, "users", header, first, second) == CommandResult { stdout }
    expect read_file("out/warnings.csv") == """
      table,new_id,column,warning
      users,1,email,not newest
      users,2,email,not newest
      users,3,email,not newest

      """
    expect read_file("out/tables/users.csv") == """
      {header}
      1,S1,bob@x,999,,2026-01-01
      2,S2,,222,,2026-01-01
      3,S3,cy@new,333,,2026-01-01
      4,S4,gone-9@x,444,2026-01-01,2026-01-01

      """
    expect read_rows("lost.csv").filter(row => row[2] == "email").map(row => row.join(",")) == [
      "users,1,email,bob@x,gone-5@x,second:5",
      "users,2,email,,gone-6@x,second:6",
      "users,3,email,cy@new,cy@old,first:3",
      "users,3,email,cy@new,gone-7@x,second:7",
      "users,4,email,gone-9@x,gone-4@x,first:4",
    ]
  })
}

test "a newest with an unknown column, a reference as by or a NULL there exits with 2"
    with scenarios {
  with_empty_disk(() => {
    (newest, updated_at, message) = each(
      (
        `{"by": "updated_at", "columns": ["mobile"]}`,
        "2026-06-01",
        `first/users.csv: there is no column "mobile"`,
      ),
      (
        `{"by": "boss_id", "columns": ["phone"]}`,
        "2026-06-01",
        `schema.json: table "users": newest can't go by the reference "boss_id", `
          + "since each export has its own ids",
      ),
      (
        `{"by": "updated_at", "columns": ["phone"]}`,
        "NULL",
        `second/users.csv, line 2: the "by" column "updated_at" has NULL. If that means null, `
          + `add "null": "NULL" to the schema, beside "tables". `
          + `If it's ordinary text, add "null": ""`,
      ),
    )
    schema =
      `{"tables": {"users": {"references": {"boss_id": "users"}, "unique": [["email"]], "newest": `
        + newest
        + `}}}`
    header = "id,email,phone,boss_id,updated_at"
    expect run_on(
      schema,
      "users",
      header,
      "1,ann@x,111,,2026-01-01\n",
      "7,ann@x,999,,{updated_at}\n",
    ) == refused(2, message)
  })
}
