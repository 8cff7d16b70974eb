import ./dataset { Condition, Table }
import ./fixtures { group_of, row_text }

// Combines people whose team and badge together are unique. A row is "team,badge,note".
fn combined(
  rows: [Str],
  keep_blank: Str = "",
  team: KeyPart = KeyPart { column: 0 },
  conditions: [Condition] = [],
) -> Text {
  columns: List<Text> = ["team", "badge", "note"]
  keeps_blank = columns.map(column => column == keep_blank)
  key = Key { parts: [team, KeyPart { column: 1 }], conditions: copy conditions }
  table = Table { name: "people", id: none, columns, keys: [key], keeps_blank }
  group = group_of(table, rows)
  row_text(combine(group.data, group.sources, group.row_of))
}

expect combined(["red,1,old", "blue,2,new"]) == "red,1,old"

test "a blank takes the next value that there is" {
  expect combined(["red,1,", "red,1,", "blue,2,b", "blue,2,c"]) == "red,1,b"
  expect combined([",,", "blue,2,"]) == "blue,2,"
  expect combined(["red,,", "red,2,"]) == "red,2,"
  expect combined([",,", ",2,"]) == ",2,"
}

test "a column that's kept blank isn't filled, though the others are" {
  expect combined([",,", "blue,2,b"], keep_blank: "note") == "blue,2,"
  expect combined([",,", "blue,2,b"], keep_blank: "team") == ",2,b"
  expect combined(["red,,a", "red,2,b"], keep_blank: "note") == "red,2,a"
}

test "a key isn't pieced together from different records" {
  expect combined(["red,,", "blue,2,b"]) == "red,,b"
  expect combined(["red,,", ",2,"]) == "red,,"
  expect combined(["red,,", "blue,2,", "red,3,"]) == "red,3,"
}

test "a key that ignores case may be completed by a record that spells the rest another way" {
  team = KeyPart { column: 0, ignores_case: true }
  expect combined(["red,,", "RED,2,"]) == "red,,"
  expect combined(["red,,", "RED,2,"], team: team) == "red,2,"
  expect combined(["red,,", "blue,2,"], team: team) == "red,,"
}

test "a key whose blank can match is completed only by a record that has that blank too" {
  team = KeyPart { column: 0, blanks_match: true }
  expect combined([",,", "blue,2,"], keep_blank: "team", team: team) == ",,"
  expect combined([",,", "blue,2,", ",3,"], keep_blank: "team", team: team) == ",3,"
}

// The key covers only the people who have no note.
fn combined_where_no_note(rows: [Str]) -> Text {
  combined(rows, "note", conditions: [Condition { column: 2, allows_blank: true, texts: Set() }])
}

test "a record that a key leaves out can't complete it, except for another that's left out" {
  expect combined_where_no_note(["red,,", "red,2,gone"]) == "red,,"
  expect combined_where_no_note(["red,,", "red,2,gone", "red,3,"]) == "red,3,"
  expect combined_where_no_note([",,", "blue,2,gone"]) == "blue,,"
  expect combined_where_no_note(["red,,gone", "blue,2,"]) == "red,2,gone"
}
