import ./combining
import ./dataset { Newest, Table }
import ./fixtures { Group, group_of, merged, row_text }

// Combines rows of "phone,at", of which the phone is taken from the newest.
fn newest_phone(rows: [Str], is_kept_blank: Bool = false) -> Text {
  table = Table {
    name: "people",
    id: none,
    columns: ["phone", "at"],
    keys: [],
    keeps_blank: [is_kept_blank, false],
    newest: Newest { by: 1, is_listed: [true, false] },
  }

  Group { data, sources, row_of } = group_of(table, rows)
  row_text(with_newest(data, sources, row_of, combining.combine(data, sources, row_of)))
}

test "the newest record that has a value gives it, and a by that isn't listed stays" {
  expect newest_phone(["a,1", "b,3", "c,2"]) == "b,1"
  expect newest_phone(["a,1", ",3", "c,2"]) == "c,1"
  expect newest_phone(["a,1", ",2"]) == "a,1"
  expect newest_phone([",1", ",2"]) == ",1"
}

test "on a tie the earlier record wins, and a blank is older than any value" {
  expect newest_phone(["a,1", "b,2", "c,2"]) == "b,1"
  expect newest_phone([",", "b,", "c,"]) == "b,"
  expect newest_phone(["a,", "b, ", "c,"]) == "b, "
}

test "a record's age is its own, and not one that filled its blank" {
  expect newest_phone(["a,", ",9", "c,1"]) == "c,9"
}

test "by is compared as text, by code points" {
  (older, newer) =
    each(("10", "9"), ("Z", "a"), ("2026", "2026-01"), ("z", "é"), ("\u{ff5e}", "\u{1f600}"))
  expect newest_phone(["a,{older}", "b,{newer}"]) == "b,{older}"
  expect newest_phone(["a,{newer}", "b,{older}"]) == "a,{newer}"
}

test "a column that's kept blank isn't filled, but its value can be replaced" {
  expect newest_phone([",1", "b,2"], is_kept_blank: true) == ",1"
  expect newest_phone(["a,1", "b,2"], is_kept_blank: true) == "b,1"
}

const ops_nick = `{"columns": ["nick"], "where": {"team": "ops"}}`

test "a row in a where bars the records outside it, in just that key's columns" {
  listed = `"nick", "desk"`
  expect merged(["A,ops,a,1", "A,ops,b,2", "A,hr,c,3"], listed, ops_nick) == ["A,ops,b,3"]
  expect merged(["A,ops,,1", "A,hr,c,3"], listed, ops_nick) == ["A,ops,,3"]
  expect merged(["A,hr,a,1", "A,ops,b,2", "A,it,c,3"], listed, ops_nick) == ["A,hr,c,3"]
}

test "that goes by the records as exported, even if the row then moves" {
  listed = `"team", "nick"`
  expect merged(["A,ops,a,", "A,hr,b,"], listed, ops_nick) == ["A,hr,a,"]
  expect merged(["A,hr,a,", "A,it,b,", "A,ops,,"], listed, ops_nick) == ["A,ops,b,"]
}

test "no record is barred from a column that the where tests, except by another key" {
  key = `{"columns": ["team", "nick"], "where": {"team": "ops"}}`
  other = `{"columns": ["team"], "where": {"desk": "1"}}`
  (rows, listed) = (["A,ops,a,1", "A,hr,b,2"], `"team", "nick"`)
  expect merged(rows, listed, key) == ["A,hr,a,1"]
  expect merged(rows, listed, "{key}, {other}") == ["A,ops,a,1"]
}

test "a record has to meet the where of each key that has the column" {
  keys = ops_nick + `, {"columns": ["nick"], "where": {"desk": "1"}}`
  expect merged(["A,ops,a,1", "A,ops,b,1", "A,ops,c,2", "A,hr,d,1"], `"nick"`, keys)
    == ["A,ops,b,1"]
}

test "if only barred records have a value, a blank is filled as without newest" {
  key = `{"columns": ["nick", "desk"], "where": {"team": "ops"}}`
  expect merged(["A,ops,,", "A,hr,b,", "A,hr,c,"], `"nick"`, key) == ["A,ops,b,"]
}
