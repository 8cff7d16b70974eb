import ./invalid { Invalid }

test "a table's id is called id, unless the schema gives another name or null" {
  schema = parse("s", `{"tables": {"a": {}, "b": {"id": "key"}, "c": {"id": null}}}`)
  expect schema.tables.keys() == ["a", "b", "c"]
  expect schema.tables.values().map(table => table.id) == ["id", "key", none]
}

test "references and keys are read" {
  schema = parse("s", `{"tables": {"a": {"references": {"up": "a"}, "unique": [["up", "name"]]}}}`)
  expect schema.tables["a"].references.get("up") == "a"
  expect schema.tables["a"].unique == [KeyDeclaration { columns: ["up", "name"] }]
}

test "a key may be an object, beside the plain lists" {
  keys = parse("s", `{"tables": {"a": {"unique": [["x"], {"columns": ["x"]}]}}}`).tables["a"].unique
  expect keys == [KeyDeclaration { columns: ["x"] }, KeyDeclaration { columns: ["x"] }]
}

fn refusal(tables: Str) -> Text {
  _ = parse("s", "\{\"tables\": \{{tables}}}") catch Invalid(e) { return e.message }
  "accepted"
}

test "a schema that makes no sense is refused" {
  expect refusal("") == "s: there are no tables"
  expect refusal(`"../a": {}`) == `s: table "../a": that can't be the name of a file`
  expect refusal(`"": {}`) == `s: table "": that can't be the name of a file`
  expect refusal(`"a": {"references": {"up": "b"}}`)
    == `s: table "a": "up" refers to "b", which isn't a table`
  expect refusal(`"a": {"id": null, "references": {"up": "a"}}`)
    == `s: table "a": "up" refers to "a", which has no id`
  expect refusal(`"a": {"references": {"id": "a"}}`)
    == `s: table "a": "id" can't be both the id and a reference`
  expect refusal(`"a": {"unique": [[]]}`) == `s: table "a": a unique key needs at least one column`
  expect refusal(`"a": {"unique": [["id"]]}`)
    == `s: table "a": a unique key can't include the id, since each export has its own ids`
  expect refusal(`"a": {"id": "key", "keep_blank": ["key"]}`)
    == `s: table "a": keep_blank can't include the id, which is never blank`
}

test "a misspelled name, a repeated one and broken JSON are refused" {
  expect refusal(`"a": {"uniqe": []}`)
    == `s: tables.a.uniqe: line 1: uniqe isn't allowed here. Did you mean unique?`
  expect refusal(`"a": {}, "a": {}`) == "s: tables.a: appears twice"
  expect refusal(`"a": {`) == "s: must be JSON, but ends too soon"
}

// The table has a key and a reference, which is "up".
fn key_refusal(key: Str) -> Text {
  refusal("\"a\": \{\"references\": \{\"up\": \"a\"}, \"unique\": [{key}]}")
}

test "a key's object needs columns other than the id, and may have nothing unknown" {
  expect key_refusal(`"x"`) == "s: tables.a.unique[0]: must be a list or an object"
  expect key_refusal(`{}`) == "s: tables.a.unique[0].columns: is needed"
  expect key_refusal(`{"columns": []}`) == `s: table "a": a unique key needs at least one column`
  expect key_refusal(`{"columns": ["x", "id"]}`)
    == `s: table "a": a unique key can't include the id, since each export has its own ids`
  expect key_refusal(`{"columns": ["x"], "trim": ["x"]}`)
    == "s: tables.a.unique[0].trim: line 1: the name at column 76 isn't allowed here"
}

test "blanks_match is only for its key's columns, which may be references" {
  expect key_refusal(`{"columns": ["up", "x"], "blanks_match": ["up", "x"]}`) == "accepted"
  column = each("y", "id")
  expect key_refusal(`["y"], {"columns": ["x"], "blanks_match": ["` + column + `"]}`)
    == "s: table \"a\": blanks_match has \"{column}\", which isn't among its key's columns"
}

test "ignore_case is only for its key's columns, and not for references" {
  expect key_refusal(`{"columns": ["up", "x"], "ignore_case": ["x"]}`) == "accepted"
  column = each("y", "id")
  expect key_refusal(`["y"], {"columns": ["x"], "ignore_case": ["` + column + `"]}`)
    == "s: table \"a\": ignore_case has \"{column}\", which isn't among its key's columns"
  expect key_refusal(`{"columns": ["up"], "ignore_case": ["up"]}`)
    == `s: table "a": ignore_case can't include the reference "up", since each export has its own ids`
}

fn where_refusal(entries: Str) -> Text {
  key_refusal(`{"columns": ["x"], "where": {` + entries + `}}`)
}

test "a where has texts, nulls and lists of those, and only nulls for a reference" {
  for entries in ["", `"x": "a", "y": null, "z": ["a", null, " "]`, `"up": null`, `"up": [null]`] {
    expect where_refusal(entries) == "accepted"
  }

  expect where_refusal(each(`"up": "1"`, `"up": [null, "1"]`))
    == `s: table "a": "where" can only have null for the reference "up", since each export has its own ids`
}

test "a where can't have the id, an empty list, a number, true or false" {
  expect where_refusal(`"id": null`)
    == `s: table "a": "where" can't include the id, since each export has its own ids`
  expect where_refusal(`"y": []`) == `s: table "a": "where" has an empty list for "y"`
  expect where_refusal(`"y": "a", "y": "b"`) == "s: tables.a.unique[0].where.y: appears twice"
  value = each("1", "0.5", "true", "false", `{}`)
  expect where_refusal("\"y\": {value}")
    == "s: tables.a.unique[0].where.y: must be a string or a list"
  expect where_refusal("\"y\": [null, {value}]")
    == "s: tables.a.unique[0].where.y[1]: must be a string"
}

test "a where can't have a text that counts as blank" {
  (allowed, text) = each((`""`, `""`), (`"NULL"`, `"NULL"`), (`["a", "NULL"]`, `"NULL"`))
  key = `{"columns": ["x"], "where": {"y": ` + allowed + `}}`
  message =
    `s: table "a": "where" has ` + text + ` for "y", which counts as blank. Write null instead`
  expect parse("s", `{"null": "NULL", "tables": {"a": {"unique": [` + key + `]}}}`) fails Invalid {
    message,
  }
}

fn with_null(spelling: Str) -> Schema {
  parse("s", "\{\"null\": {quote(spelling)}, \"tables\": \{\"a\": \{}}}")
}

test "a null may have any spelling but digits alone" {
  for spelling in ["", "NULL", `\N`, "-1", "0000-00-00"] {
    expect with_null(spelling).null == spelling
  }

  message = "s: null can't be spelled with digits alone, since that could be a new id"
  expect with_null(each("0", "7", "007", "99999999999999999999")) fails Invalid { message }
}

// The table has a reference, which is "up".
fn newest_refusal(newest: Str) -> Text {
  refusal(`"a": {"references": {"up": "a"}, "newest": ` + newest + `}`)
}

test "newest needs by and columns, and may have nothing else" {
  expect newest_refusal(each(`{"by": "at", "columns": []}`, "null")) == "accepted"
  expect newest_refusal(`{"columns": ["x"]}`) == "s: tables.a.newest.by: is needed"
  expect newest_refusal(`{"by": "at"}`) == "s: tables.a.newest.columns: is needed"
  expect newest_refusal(`{"by": "at", "columns": [], "order": "up"}`)
    .starts_with("s: tables.a.newest.order: ")
}

test "newest can't have the id, and may list a reference but not go by one" {
  expect newest_refusal(`{"by": "at", "columns": ["up", "at"]}`) == "accepted"
  expect newest_refusal(each(`{"by": "id", "columns": []}`, `{"by": "at", "columns": ["x", "id"]}`))
    == `s: table "a": newest can't include the id "id", since each export has its own ids`
  expect newest_refusal(`{"by": "up", "columns": ["x"]}`)
    == `s: table "a": newest can't go by the reference "up", since each export has its own ids`
}
