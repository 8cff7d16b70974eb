// Which values a merged record gets, and what lost.csv and filled.csv say of them.
import server/scenarios { CommandResult, read_file, run_command, write_file }
import ./helpers { command, no_fills, run_on, with_empty_disk, with_example }

// Bob is live and reports to Ann in one export. In the other he's deleted, and she reports to him.
fn run_on_ann_and_bob(schema: Str) -> CommandResult {
  header = "id,email,manager_id,deleted_at"
  run_on(schema, "users", header, "1,ann@x,,\n2,bob@x,1,\n", "7,bob@x,,2026-03-01\n8,ann@x,7,\n")
}

test "the values that lost out are listed" with scenarios {
  with_example(() => {
    expect run_command(command).exit_code == 0
    expect read_file("out/lost.csv") == """
      table,new_id,column,kept,lost,lost_from
      companies,1,name,Acme,"Acme, Inc.",second:7
      projects,1,budget,5000,6500,second:3
      tags,1,color,red,orange,second:1

      """
  })
}

test "a value that would piece together another record's key is listed as lost" with scenarios {
  with_empty_disk(() => {
    write_file("a/people.csv", "id,email,given,family,boss\n5,ann@a,Ann,,6\n6,lee@a,Ann,Lee,\n")
    write_file("b/people.csv", "id,email,given,family,boss\n9,ann@a,,Lee,9\n")
    schema = `
      {"tables": {"people": {
        "references": {"boss": "people"},
        "unique": [["email"], ["given", "family"]]
      }}}
      `
    write_file("s", schema)
    expect run_command("a b --schema s --out out").exit_code == 0
    expect read_file("out/tables/people.csv")
      == "id,email,given,family,boss\n1,ann@a,Ann,,2\n2,lee@a,Ann,Lee,\n"
    expect read_file("out/lost.csv") == """
      table,new_id,column,kept,lost,lost_from
      people,1,family,,Lee,second:9
      people,1,boss,2,1,second:9

      """
  })
}

test "the blanks that were filled are listed, and counted in the summary" with scenarios {
  with_empty_disk(() => {
    schema = `{"tables": {"users": {"unique": [["email"]], "references": {"manager_id": "users"}}}}`
    stdout = """
      4 records became 2.
      Filled 2 blanks, listed in filled.csv.
      Made 1 new cycle, listed in warnings.csv.

      """
    expect run_on_ann_and_bob(schema) == CommandResult { stdout }
    expect read_file("out/filled.csv") == """
      table,new_id,column,value,filled_from
      users,1,manager_id,2,second:8
      users,2,deleted_at,2026-03-01,second:7

      """
  })
}

test "a value is filled from the earliest record that has it, even one that was skipped"
    with scenarios {
  with_empty_disk(() => {
    schema = `{"tables": {"t": {"id": null, "unique": [["email"], ["team", "badge"]]}}}`
    expect run_on(schema, "t", "email,team,badge", "a,red,\n", "a,blue,3\na,blue,2\na,red,2\n")
      == CommandResult { stdout: "4 records became 1.\nFilled 1 blank, listed in filled.csv.\n" }
    expect read_file("out/filled.csv") == "{no_fills}t,1,badge,2,second:line 3\n"
  })
}

test "a column that's kept blank isn't filled, and the later value is listed as lost"
    with scenarios {
  with_empty_disk(() => {
    schema = `
      {"tables": {"users": {
        "unique": [["email"]],
        "references": {"manager_id": "users"},
        "keep_blank": ["deleted_at", "manager_id"]
      }}}
      `
    expect run_on_ann_and_bob(schema) == CommandResult { stdout: "4 records became 2.\n" }
    expect read_file("out/filled.csv") == no_fills
    expect read_file("out/tables/users.csv")
      == "id,email,manager_id,deleted_at\n1,ann@x,,\n2,bob@x,1,\n"
    expect read_file("out/lost.csv") == """
      table,new_id,column,kept,lost,lost_from
      users,1,manager_id,,2,second:8
      users,2,deleted_at,,2026-03-01,second:7

      """
  })
}

test "a key that's kept blank still joins the records that have it" with scenarios {
  with_empty_disk(() => {
    schema = `
      {"tables": {"companies": {
        "unique": [["domain"], ["tax_number"]],
        "keep_blank": ["tax_number"]
      }}}
      `
    header = "id,domain,tax_number,phone"
    second = "1,acme.example,GB1,\n2,acme.test,GB1,555\n"
    expect run_on(schema, "companies", header, "1,acme.example,,\n", second)
      == CommandResult { stdout: "3 records became 1.\nFilled 1 blank, listed in filled.csv.\n" }
    expect read_file("out/tables/companies.csv") == "{header}\n1,acme.example,,555\n"
    expect read_file("out/filled.csv") == "{no_fills}companies,1,phone,555,second:2\n"
  })
}
