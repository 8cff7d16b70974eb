// The main job, from the command line to the merged tables. Each other topic's tests of the whole
// program are in a file of their own, in end_to_end/.
import server/scenarios { CommandResult, read_file, run_command, write_file }
import ./end_to_end/helpers {
  command, example_summary, refused, run_on, with_empty_disk, with_example,
}

test "joining two companies joins their projects, and then those projects' tags" with scenarios {
  with_example(() => {
    expect run_command(command) == CommandResult { stdout: example_summary }
    expect read_file("out/tables/companies.csv") == """
      id,name,domain,tax_number
      1,Acme,acme.example,GB100
      2,Birch,birch.example,GB200
      3,Cedar,cedar.example,

      """
    expect read_file("out/tables/projects.csv") == """
      id,company_id,name,budget
      1,1,Website,5000
      2,2,Website,800
      3,3,Audit,1200

      """
    expect read_file("out/tables/tags.csv") == """
      id,project_id,label,color
      1,1,urgent,red
      2,2,urgent,red
      3,1,design,blue

      """
    expect read_file("out/ids.csv") == """
      table,export,old_id,new_id
      companies,first,1,1
      companies,first,2,2
      companies,second,1,3
      companies,second,7,1
      projects,first,10,1
      projects,first,11,2
      projects,second,3,1
      projects,second,4,3
      tags,first,100,1
      tags,first,101,2
      tags,second,1,1
      tags,second,2,3

      """
  })
}

test "duplicates inside one export are merged too" with scenarios {
  with_example(() => {
    write_file("north/tags.csv", "id,project_id,label,color\n1,11,x,\n2,11,x,\n")
    expect run_command(command).exit_code == 0
    expect (read_file("out/reasons.txt") else "").contains("""
      tags first:1 and first:2 have the same
          project_id: projects first:11
          label: "x"
      """)
  })
}

test "quotes, line breaks, nulls and empty texts come through as they were" with scenarios {
  with_example(() => {
    tags = "label,id,color,project_id\n\"a \"\"b\"\",\nc\",1,\"\",\n é ,2,,\n"
    write_file("north/tags.csv", tags)
    write_file("south/tags.csv", "id,project_id,label,color\n")
    expect run_command(command).exit_code == 0
    expect read_file("out/tables/tags.csv") == tags
  })
}

test "a table with no id is merged by its key, and isn't in the list of ids" with scenarios {
  with_empty_disk(() => {
    write_file("a/users.csv", "id,email\n5,ann\n")
    write_file("b/users.csv", "id,email\n5,bo\n6,ann\n")
    write_file("a/admins.csv", "user\n5\n")
    write_file("b/admins.csv", "user\n6\n5\n")
    schema = `
      {"tables": {
        "admins": {"id": null, "references": {"user": "users"}, "unique": [["user"]]},
        "users": {"unique": [["email"]]}
      }}
      `
    write_file("s", schema)
    expect run_command("a b --schema s --out out").exit_code == 0
    expect read_file("out/tables/admins.csv") == "user\n1\n2\n"
    expect read_file("out/ids.csv")
      == "table,export,old_id,new_id\nusers,first,5,1\nusers,second,5,2\nusers,second,6,1\n"
  })
}

test "bad input exits with 2, and writes nothing" with scenarios {
  with_example(() => {
    expect run_command("north west --schema schema.json --out out")
      == refused(2, "west: no such file or folder")
    write_file("south/tags.csv", "id,project_id,label,color\n1,10,urgent,red\n")
    expect run_command(command) == refused(
      2,
      `south/tags.csv, line 2: project_id is "10", but south/projects.csv has no such id`,
    )
    write_file("south/notes.csv", "id\n")
    expect run_command(command) == refused(2, `south: the schema has no table for "notes.csv"`)
    expect read_file("out/ids.csv") is none
  })
}

test "a reference to an id that only the other export has is refused" with scenarios {
  with_empty_disk(() => {
    schema = `
      {"tables": {
        "companies": {"unique": [["domain"], ["tax_number"]]},
        "projects": {"references": {"company_id": "companies"}, "unique": [["company_id", "name"]]}
      }}
      `
    write_file("first/companies.csv", "id,domain,tax_number\n1,acme.example,GB1\n")
    write_file("second/companies.csv", "id,domain,tax_number\n7,birch.example,GB2\n")
    message =
      `second/projects.csv, line 2: company_id is "1", but second/companies.csv has no such id`
    expect run_on(schema, "projects", "id,company_id,name", "10,1,Website\n", "3,1,Audit\n")
      == refused(2, message)
    expect read_file("out/ids.csv") is none
  })
}
