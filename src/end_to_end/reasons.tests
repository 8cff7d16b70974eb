// What reasons.txt says.
import server/scenarios { read_file, run_command, write_file }
import ./helpers { command, run_on, with_empty_disk, with_example }

test "each merge names its key, and the earlier merges that it needed" with scenarios {
  with_example(() => {
    write_file("south/tags.csv", "id,project_id,label,color\n1,3,urgent,\n2,3,urgent,\n")
    expect run_command(command).exit_code == 0
    expect read_file("out/reasons.txt") == """
      companies 1 is made of first:1, second:7
        merge 1: companies first:1 and second:7 have the same
          domain: "acme.example"

      projects 1 is made of first:10, second:3
        merge 2: projects first:10 and second:3 have the same
          company_id: companies first:1 and second:7, joined by merge 1
          name: "Website"

      tags 1 is made of first:100, second:1, second:2
        merge 3: tags first:100 and second:1 have the same
          project_id: projects first:10 and second:3, joined by merge 2
          label: "urgent"
        merge 4: tags first:100 and second:2 have the same
          project_id: projects first:10 and second:3, joined by merge 2
          label: "urgent"

      """
  })
}

test "two spellings are shown in the records' order, though the later one was filed first"
    with scenarios {
  with_empty_disk(() => {
    schema = `
      {"tables": {"t": {
        "references": {"up": "t"},
        "unique": [["drive"], {"columns": ["up", "name"], "ignore_case": ["name"]}]
      }}}
      `
    expect run_on(
      schema,
      "t",
      "id,drive,up,name",
      "1,,3,Docs\n2,,4,docs\n4,C,,\n3,C,,\n",
      "",
    ).exit_code == 0
    expect (read_file("out/reasons.txt") else "").contains("""
      merge 2: t first:1 and first:2 have the same
          up: t first:4 and first:3, joined by merge 1
          name: "Docs" and "docs", ignoring case
      """)
  })
}

test "a column's name can't add a line to the reasons" with scenarios {
  with_empty_disk(() => {
    for export in ["a", "b"] { write_file("{export}/t.csv", "id,\"x\n  merge 9\"\n1,v\n") }
    write_file("s", `{"tables": {"t": {"unique": [["x\n  merge 9"]]}}}`)
    expect run_command("a b --schema s --out out").exit_code == 0
    expect read_file("out/reasons.txt") == """
      t 1 is made of first:1, second:1
        merge 1: t first:1 and second:1 have the same
          "x\\n  merge 9": "v"

      """
  })
}

test "the reasons tell odd ids apart, and escape what a terminal would act on" with scenarios {
  with_empty_disk(() => {
    value = "\u{202e}a\u{85}\u{10fe80}"
    write_file("a/t.csv", "id,x\n\"a\tb\",{value}\n\"a\nb\",{value}\n\"1, second:2\",{value}\n")
    write_file("b/t.csv", "id,x\n2,other\n")
    write_file("s", `{"tables": {"t": {"unique": [["x"]]}}}`)
    expect run_command("a b --schema s --out out").exit_code == 0
    expect (read_file("out/reasons.txt") else "").lines() == [
      `t 1 is made of first:"a\tb", first:"a\nb", first:"1, second:2"`,
      `  merge 1: t first:"a\tb" and first:"a\nb" have the same`,
      `    x: "\u202ea\u0085\udbff\ude80"`,
      `  merge 2: t first:"a\tb" and first:"1, second:2" have the same`,
      `    x: "\u202ea\u0085\udbff\ude80"`,
    ]
  })
}
