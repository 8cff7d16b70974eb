import ./fixtures { load_texts }
import ./invalid { Invalid }
import ./samples { plain_keys }

const folders =
  `{"tables": {"folders": {"references": {"up": "folders"}, "unique": [["up", "name"]]}}}`

test "columns are found by name, and references stay inside their own export" {
  (first, second) = ("name,id,up\nsub,7,8\n\"\",8,\n", "up,name,id\r\n8,\"a,\nb\",8\r\n")
  loaded = load_texts(folders, [(first, second)])
  expect loaded.data.tables == [
    Table {
      name: "folders",
      id: IdColumn { name: "id", position: 1 },
      columns: ["name", "up"],
      keys: plain_keys([[1, 0]]),
      keeps_blank: [false, false],
    },
  ]
  expect loaded.data.records == [
    Record { table: 0, export: :first, id: "7", cells: [:text("sub"), :link(1)] },
    Record { table: 0, export: :first, id: "8", cells: [:empty, :null] },
    Record { table: 0, export: :second, id: "8", cells: [:text("a,\nb"), :link(2)] },
  ]
  expect loaded.directory.find(0, :second, "8") == 2
  expect loaded.directory.find(0, :second, "7") is none
}

test "a record with no id is known by its line" {
  loaded = load_texts(`{"tables": {"notes": {"id": null}}}`, [("a\nx\n\ny\n", "a\n")])
  expect loaded.data.records.map(record => record.id) == ["line 2", "line 4"]
}

fn refusal(first: Str, second: Str = "id,name,up\n9,z,\n", declared: Str = folders) -> Text {
  _ = load_texts(declared, [(first, second)]) catch Invalid(e) { return e.message }
  "accepted"
}

test "an export that doesn't fit the schema is refused" {
  expect refusal("") == "first: there is no header"
  expect refusal("id,name,up,\n") == "first: a column has no name"
  expect refusal("id,,name,up,\n") == "first: a column has no name"
  expect refusal("id,name,up,name\n") == "first, line 1: two columns have the same name"
  expect refusal("id,name,up,size\n") == `second: there is no column "size"`
  expect refusal("id,name,up\n", "id,name,up,size\n") == `first: there is no column "size"`
  expect refusal("id,name\n", "id,name\n") == `first: there is no column "up"`
  expect refusal("id,up\n", "id,up\n") == `first: there is no column "name"`
  expect refusal("name,up\n", "name,up\n") == `first: there is no column "id"`
  expect refusal("id,name,up\n1,\"a,\n") == "first, line 2: a quote isn't closed"
  expect refusal("id,name,up\n,a,\n") == "first, line 2: the id is blank"
  expect refusal("id,name,up\n1,a,\n1,b,\n") == `first, line 3: the id "1" is also on line 2`
  expect refusal("id,name,up\n1,a,9\n") == `first, line 2: up is "9", but first has no such id`
}

test "a column to keep blank has to be in the exports" {
  declared = `{"tables": {"folders": {"keep_blank": ["name", "Up"]}}}`
  expect refusal("id,name,up\n", declared: declared) == `first: there is no column "Up"`
}

test "so do the columns of a key's object and of its where" {
  key = each(`{"columns": ["Up"]}`, `{"columns": ["name"], "where": {"Up": null}}`)
  declared = `{"tables": {"folders": {"unique": [` + key + `]}}}`
  expect refusal("id,name,up\n", declared: declared) == `first: there is no column "Up"`
}

test "a spelled null can't be an id" {
  id = each("NULL", `"NULL"`)
  expect refusal("id,name,up\n{id},a,\n", declared: `{"null": "NULL", "tables": {"folders": {}}}`)
    == "first, line 2: the id is blank"
}

test "a likely null is refused in any part of a key, even quoted or as a reference" {
  expect refusal("id,name,up\n1,a,\n2,\"NULL\",\n")
    .starts_with(`first, line 3: the key column "name" has NULL.`)
  expect refusal("id,name,up\n", "up,name,id\n\\N,a,1\n")
    == `second, line 2: the key column "up" has \N. If that means null, add "null": "\\N" to the `
      + `schema, beside "tables". If it's ordinary text, add "null": ""`
}

test "so is one in any other column, even the id" {
  expect refusal("id,name,up,note\n1,a,,\n", "id,name,up,note\n1,a,,\"\\N\"\n")
    .starts_with(`second, line 2: the column "note" has \N.`)
  expect refusal("id,name,up\nNULL,a,\n").starts_with(`first, line 2: the column "id" has NULL.`)
}

test "only those exact texts are refused, in a row, and if the schema has no spelling" {
  expect refusal("id,name,up\nNone,null,\n2,NULL ,\n3,\\n,\n") == "accepted"
  expect refusal("id,name,up,NULL\n1,a,,\n", "id,name,up,NULL\n") == "accepted"
  declared = `{"null": "NULL", "tables": {"folders": {"unique": [["name"]]}}}`
  expect refusal("id,name,up\n1,\\N,\n", declared: declared) == "accepted"
}

fn with_newest(by: Str, columns: Str, setting: Str = "") -> Text {
  newest = "\{\"by\": \"{by}\", \"columns\": [{columns}]}"
  "\{{setting}\"tables\": \{\"folders\": \{\"newest\": {newest}}}}"
}

test "the columns of newest are found by name, and have to be in the exports" {
  loaded = load_texts(with_newest("up", `"name", "name"`), [("name,id,up\n", "id,up,name\n")])
  expect loaded.data.tables[0].newest == Newest { by: 1, is_listed: [true, false] }
  declared = each(with_newest("Up", ""), with_newest("name", `"up", "Up"`))
  expect refusal("id,name,up\n", declared: declared) == `first: there is no column "Up"`
}

test "a likely null is refused in the by column, unless the schema has a spelling" {
  (columns, null) = (each("", `"name"`), each("NULL", `\N`))
  second = "up,name,id\n{null},a,1\n"
  expect refusal("id,name,up\n", second, with_newest("up", columns))
    .starts_with("second, line 2: the \"by\" column \"up\" has {null}.")
  expect refusal("id,name,up\n", second, with_newest("up", columns, `"null": "", `)) == "accepted"
  expect refusal("id,name,up\n", second, with_newest("name", `"up"`))
    .starts_with("second, line 2: the column \"up\" has {null}.")
}
