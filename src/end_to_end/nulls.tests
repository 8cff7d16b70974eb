// Nulls that are spelled as text, whether or not the schema says so.
import server/scenarios { CommandResult, read_file, run_command, write_file }
import ./helpers { no_losses, refused, run_on, with_empty_disk }

// Three of the four companies have NULL for their tax number. `setting` goes beside "tables".
fn run_on_null_taxes(setting: Str) -> CommandResult {
  tables = `"tables": {"companies": {"unique": [["domain"], ["tax_number"]]}}`
  first = "1,acme.example,NULL\n2,bolt.example,NULL\n"
  second = "1,cove.example,NULL\n2,acme.example,GB1\n"
  run_on("\{{setting}{tables}}", "companies", "id,domain,tax_number", first, second)
}

test "a NULL in a key is refused until the schema says what it means" with scenarios {
  with_empty_disk(() => {
    message =
      `first/companies.csv, line 2: the key column "tax_number" has NULL. If that means null, `
        + `add "null": "NULL" to the schema, beside "tables". If it's ordinary text, add "null": ""`
    expect run_on_null_taxes("") == refused(2, message)
    expect read_file("out/ids.csv") is none
  })
}

test "a NULL in a where column is refused until the schema says what it means" with scenarios {
  with_empty_disk(() => {
    tables =
      `"tables": {"projects": {"unique": [{"columns": ["name"], "where": {"deleted_at": null}}]}}`
    message =
      `first/projects.csv, line 2: the "where" column "deleted_at" has NULL. If that means null, `
        + `add "null": "NULL" to the schema, beside "tables". If it's ordinary text, add "null": ""`
    unmet = """
      No record of projects in the first export meets the "where" of key 1.
      No record of projects in the second export meets the "where" of key 1.
      """
    (setting, expected) = each(
      ("", refused(2, message)),
      (`"null": "NULL", `, CommandResult { stdout: "2 records became 1.\n" }),
      (`"null": "\\N", `, CommandResult { stdout: "2 records became 2.\n{unmet}\n" }),
    )
    row = "1,Website,NULL\n"
    expect run_on("\{{setting}{tables}}", "projects", "id,name,deleted_at", row, row) == expected
  })
}

test "a likely null can't beat a real value, with newest or without" with scenarios {
  with_empty_disk(() => {
    (newest, first, second, problem) = each(
      (
        `{"by": "updated_at", "columns": ["phone"]}`,
        "555",
        `\N`,
        `second/users.csv, line 2: the column "phone" has \N. `
          + `If that means null, add "null": "\\N"`,
      ),
      (
        "null",
        "NULL",
        "555",
        `first/users.csv, line 2: the column "phone" has NULL. `
          + `If that means null, add "null": "NULL"`,
      ),
    )
    schema = `{"tables": {"users": {"unique": [["email"]], "newest": ` + newest + `}}}`
    header = "id,email,phone,updated_at"
    advice = ` to the schema, beside "tables". If it's ordinary text, add "null": ""`
    (ann, newer) = ("1,ann@x,{first},2026-01-01\n", "7,ann@x,{second},2026-06-01\n")
    expect run_on(schema, "users", header, ann, newer) == refused(2, problem + advice)
    expect read_file("out/ids.csv") is none
  })
}

test "a spelled null joins nothing, can be filled, and isn't lost" with scenarios {
  with_empty_disk(() => {
    expect run_on_null_taxes(`"null": "NULL", `)
      == CommandResult { stdout: "4 records became 3.\nFilled 1 blank, listed in filled.csv.\n" }
    expect read_file("out/tables/companies.csv")
      == "id,domain,tax_number\n1,acme.example,GB1\n2,bolt.example,NULL\n3,cove.example,NULL\n"
    expect read_file("out/lost.csv") == no_losses
  })
}

test "with an empty spelling, NULL is ordinary text" with scenarios {
  with_empty_disk(() => {
    expect run_on_null_taxes(`"null": "", `) == CommandResult { stdout: "4 records became 1.\n" }
  })
}

test "a spelled null refers to nothing, and a blank that stays is written as it was"
    with scenarios {
  with_empty_disk(() => {
    schema = `
      {"null": "\\N", "tables": {"users": {
        "unique": [["email"]],
        "references": {"manager_id": "users"}
      }}}
      `
    header = "id,email,manager_id,deleted_at"
    first = "1,ann@x,\\N,\"\"\n2,bob@x,\\N,\\N\n"
    expect run_on(schema, "users", header, first, "7,bob@x,8,\n8,ann@x,\\N,\\N\n")
      == CommandResult { stdout: "4 records became 2.\nFilled 1 blank, listed in filled.csv.\n" }
    expect read_file("out/tables/users.csv") == "{header}\n1,ann@x,\\N,\"\"\n2,bob@x,1,\\N\n"
    expect read_file("out/lost.csv") == no_losses
  })
}

test "headers and marks may have a null's spelling, and lost.csv doesn't show it as kept"
    with scenarios {
  with_empty_disk(() => {
    schema = `{"null": "t", "tables": {"t": {"unique": [["key"]], "keep_blank": ["t"]}}}`
    expect run_on(schema, "t", "id,key,t", "1,k,\"t\"\n", "1,k,T\n").exit_code == 0
    expect read_file("out/tables/t.csv") == "id,key,t\n1,k,t\n"
    expect read_file("out/lost.csv") == "{no_losses}t,1,t,,T,second:1\n"
    write_file("marks", "table,one,other\nt,first:1,second:1\n")
    expect run_command("first second --schema schema.json --out o --separate marks").exit_code == 1
  })
}
