// What warnings.csv and the summary warn of: values that aren't the newest, new cycles, and a where
// that no record meets.
import server/scenarios { CommandResult, read_file, write_file }
import ./helpers { no_warnings, refused, run_on, with_empty_disk }

test "a newest value that gives way to a key is reported" with scenarios {
  with_empty_disk(() => {
    schema = `
      {"tables": {"users": {
        "unique": [
          ["staff_number"],
          {"columns": ["email"], "where": {"status": ["active", "banned"]}}
        ],
        "newest": {"by": "updated_at", "columns": ["status"]}
      }}}
      `
    header = "id,staff_number,email,status,updated_at"
    first = "1,S1,desk@x,left,2026-01-01\n2,S2,desk@x,active,2026-01-01\n"
    stdout = "3 records became 2.\nPassed over 1 newest value, listed in warnings.csv.\n"
    expect run_on(schema, "users", header, first, "7,S1,ann@x,banned,2026-06-01\n")
      == CommandResult { stdout }
    expect read_file("out/tables/users.csv") == "{header}\n{first}"
    expect read_file("out/warnings.csv") == "{no_warnings}users,1,status,not newest\n"
  })
}

test "so is one that gives way only because another did" with scenarios {
  with_empty_disk(() => {
    schema = `
      {"tables": {"users": {
        "unique": [["email"], ["team", "nick"]],
        "newest": {"by": "updated_at", "columns": ["nick"]}
      }}}
      `
    header = "id,email,team,nick,updated_at"
    first = "1,ann@x,Ops,a,2026-01-01\n2,bob@x,Ops,b,2026-01-01\n3,cy@x,Ops,c,2026-01-01\n"
    second = "7,ann@x,Sales,b,2026-06-01\n8,bob@x,Sales,c,2026-06-01\n"
    stdout = "5 records became 3.\nPassed over 2 newest values, listed in warnings.csv.\n"
    expect run_on(schema, "users", header, first, second) == CommandResult { stdout }
    expect read_file("out/tables/users.csv") == "{header}\n{first}"
    expect read_file("out/warnings.csv")
      == "{no_warnings}users,1,nick,not newest\nusers,2,nick,not newest\n"
  })
}

test "a newest value that gives way to a kept blank is reported" with scenarios {
  with_empty_disk(() => {
    schema = `
      {"null": "", "tables": {"folders": {
        "references": {"parent_id": "folders"},
        "unique": [["uid"], {"columns": ["parent_id", "name"], "blanks_match": ["parent_id"]}],
        "newest": {"by": "updated_at", "columns": ["parent_id", "name"]}
      }}}
      `
    header = "id,uid,parent_id,name,updated_at"
    first = "1,A,,docs,2026-01-01\n2,B,,notes,2026-01-01\n"
    second = "7,A,,docs,2026-01-01\n8,B,7,NULL,2026-06-01\n"
    stdout = """
      4 records became 2.
      Replaced 1 value, listed in filled.csv.
      Passed over 1 newest value, listed in warnings.csv.

      """
    expect run_on(schema, "folders", header, first, second) == CommandResult { stdout }
    expect read_file("out/tables/folders.csv")
      == "{header}\n1,A,,docs,2026-01-01\n2,B,,NULL,2026-01-01\n"
    expect read_file("out/warnings.csv") == "{no_warnings}folders,2,parent_id,not newest\n"
  })
}

test "a newest value that the cell has anyway isn't reported, though a where leaves its record out"
    with scenarios {
  with_empty_disk(() => {
    schema = `
      {"tables": {"t": {
        "references": {"up": "t"},
        "unique": [["key"], {"columns": ["up", "x"], "where": {"gone": null}}],
        "newest": {"by": "at", "columns": ["up", "x"]}
      }}}
      `
    first = "1,a,2,x,,2\n2,b,,y,,2\n"
    second = "7,a,8,x,yes,3\n8,b,,old,yes,1\n9,c,,z,,1\n"
    expect run_on(schema, "t", "id,key,up,x,gone,at", first, second)
      == CommandResult { stdout: "5 records became 3.\n" }
    expect read_file("out/warnings.csv") == no_warnings
  })
}

test "two people who end up managing each other are reported, but not one who reports to them"
    with scenarios {
  with_empty_disk(() => {
    schema = `
      {"tables": {"users": {
        "references": {"manager_id": "users"},
        "unique": [["email"]],
        "keep_blank": ["manager_id"],
        "newest": {"by": "updated_at", "columns": ["manager_id"]}
      }}}
      `
    header = "id,email,manager_id,updated_at"
    others = "2,bob@x,1,2026-06-01\n3,chief@x,,2026-01-01\n4,cy@x,2,2026-01-01\n"
    second = "7,ann@x,8,2026-06-01\n8,bob@x,9,2026-01-01\n9,chief@x,,2026-01-01\n"
    stdout = """
      7 records became 4.
      Replaced 1 value, listed in filled.csv.
      Made 1 new cycle, listed in warnings.csv.

      """
    expect run_on(schema, "users", header, "1,ann@x,3,2026-01-01\n{others}", second)
      == CommandResult { stdout }
    expect read_file("out/tables/users.csv") == "{header}\n1,ann@x,2,2026-01-01\n{others}"
    expect read_file("out/warnings.csv")
      == "{no_warnings}users,1,manager_id,cycle\nusers,2,manager_id,cycle\n"
  })
}

test "one who ends up managing herself is reported, but not the cycles that an export had"
    with scenarios {
  with_empty_disk(() => {
    schema = `
      {"tables": {"users": {
        "references": {"manager_id": "users", "partner_id": "users"},
        "unique": [["email"], ["badge"]]
      }}}
      `
    header = "id,email,badge,manager_id,partner_id"
    first = "1,ann@x,,2,\n2,,B7,,\n3,chief@x,,3,\n4,bob@x,,3,\n"
    stdout = """
      7 records became 4.
      Filled 2 blanks, listed in filled.csv.
      Made 1 new cycle, listed in warnings.csv.

      """
    expect run_on(schema, "users", header, first, "7,ann@x,B7,,\n8,cy@x,,,9\n9,bob@x,,,8\n")
      == CommandResult { stdout }
    expect read_file("out/warnings.csv") == "{no_warnings}users,1,manager_id,cycle\n"
  })
}

test "two who manage each other make a new cycle if they become one" with scenarios {
  with_empty_disk(() => {
    schema = `
      {"tables": {"users": {
        "references": {"manager_id": "users"},
        "unique": [["email"], ["badge"]]
      }}}
      `
    header = "id,email,badge,manager_id"
    stdout = "3 records became 1.\nMade 1 new cycle, listed in warnings.csv.\n"
    expect run_on(schema, "users", header, "1,ann@x,B1,2\n2,anna@x,B2,1\n", "7,ann@x,B2,\n")
      == CommandResult { stdout }
    expect read_file("out/tables/users.csv") == "{header}\n1,ann@x,B1,1\n"
  })
}

test "a cell on a new cycle that's also not the newest has both warnings, in that order"
    with scenarios {
  with_empty_disk(() => {
    schema = `
      {"tables": {"t": {
        "references": {"up": "t"},
        "unique": [["key"], {"columns": ["up"], "where": {"gone": null}}],
        "newest": {"by": "at", "columns": ["up"]}
      }}}
      `
    second = "7,a,9,yes,2\n8,b,7,,2\n9,c,,,2\n"
    stdout = """
      5 records became 3.
      Filled 1 blank, listed in filled.csv.
      Made 1 new cycle, listed in warnings.csv.
      Passed over 1 newest value, listed in warnings.csv.

      """
    expect run_on(schema, "t", "id,key,up,gone,at", "1,a,2,,1\n2,b,,,1\n", second)
      == CommandResult { stdout }
    expect read_file("out/warnings.csv")
      == "{no_warnings}t,1,up,cycle\nt,1,up,not newest\nt,2,up,cycle\n"
  })
}

test "a where that none of an export's records meets is reported, unless it has none"
    with scenarios {
  with_empty_disk(() => {
    schema = `
      {"tables": {
        "users": {"unique": [["token"], {"columns": ["email"], "where": {"active": "true"}}]},
        "projects": {"unique": [{"columns": ["name"], "where": {"deleted_at": null}}]}
      }}
      `
    write_file("first/projects.csv", "id,name,deleted_at\n1,Website,\n")
    write_file("second/projects.csv", "id,name,deleted_at\n")
    stdout = """
      3 records became 3.
      No record of users in the first export meets the "where" of key 2.
      No record of users in the second export meets the "where" of key 2.

      """
    expect run_on(schema, "users", "id,email,token,active", "1,ann@x,k1,t\n", "7,ann@x,k2,t\n")
      == CommandResult { stdout }
    expect read_file("out/warnings.csv") == no_warnings
  })
}

test "the lines on unmet wheres are in order of table, key and export, and an odd name is quoted"
    with scenarios {
  with_empty_disk(() => {
    keys = `
      {
        "unique": [
          {"columns": ["x"], "where": {"x": "b"}},
          {"columns": ["x"], "where": {"x": null}}
        ]
      }
      `
    write_file("first/a.csv", "id,x\n1,\n")
    write_file("second/a.csv", "id,x\n")
    stdout = """
      3 records became 3.
      No record of "z: y" in the second export meets the "where" of key 1.
      No record of "z: y" in the first export meets the "where" of key 2.
      No record of "z: y" in the second export meets the "where" of key 2.
      No record of a in the first export meets the "where" of key 1.

      """
    schema = "\{\"tables\": \{\"z: y\": {keys}, \"a\": {keys}}}"
    expect run_on(schema, "z: y", "id,x", "1,b\n", "1,c\n") == CommandResult { stdout }
  })
}

test "the summary may have every kind of line, and a second run leaves all that it lists alone"
    with scenarios {
  with_empty_disk(() => {
    schema = `
      {"tables": {"users": {
        "references": {"manager_id": "users"},
        "unique": [["staff_number"], {"columns": ["email"], "where": {"deleted_at": null}}],
        "newest": {"by": "updated_at", "columns": ["email", "phone"]}
      }}}
      `
    header = "id,staff_number,email,manager_id,phone,deleted_at,updated_at"
    first = "1,S1,ann@x,2,111,,2026-01-01\n2,S2,bob@x,,222,,2026-01-01\n"
    second = "7,S2,gone-7@x,8,999,2026-06-01,2026-06-01\n8,S1,,,,2026-06-01,2026-06-01\n"
    stdout = """
      4 records became 2.
      Filled 1 blank, listed in filled.csv.
      Replaced 1 value, listed in filled.csv.
      Made 1 new cycle, listed in warnings.csv.
      Passed over 1 newest value, listed in warnings.csv.
      No record of users in the second export meets the "where" of key 2.

      """
    warnings = """
      table,new_id,column,warning
      users,1,manager_id,cycle
      users,2,email,not newest
      users,2,manager_id,cycle

      """
    expect run_on(schema, "users", header, first, second) == CommandResult { stdout }
    expect read_file("out/warnings.csv") == warnings
    expect run_on(schema, "users", header, first, second)
      == refused(3, "can't create out: it already exists")
    expect read_file("out/warnings.csv") == warnings
  })
}
