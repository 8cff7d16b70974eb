import ./combining
import ./dataset { Newest, Table }
import ./fixtures { Group, group_of, row_text }

// Combines rows of "phone,at", of which the phone is taken from the newest.
fn newest_phone(rows: [Str], is_kept_blank: Bool = false) -> Text {
  table = Table {
    name: "people",
    id: none,
    columns: ["phone", "at"],
    keys: [],
    keeps_blank: [is_kept_blank, false],
    newest: Newest { by: 1, is_listed: [true, false] },
  }

  Group { data, sources, row_of } = group_of(table, rows)
  row_text(with_newest(data, sources, row_of, combining.combine(data, sources, row_of)))
}

test "the newest record that has a value gives it, and a by that isn't listed stays" {
  expect newest_phone(["a,1", "b,3", "c,2"]) == "b,1"
  expect newest_phone(["a,1", ",3", "c,2"]) == "c,1"
  expect newest_phone(["a,1", ",2"]) == "a,1"
  expect newest_phone([",1", ",2"]) == ",1"
}

test "on a tie the earlier record wins, and a blank is older than any value" {
  expect newest_phone(["a,1", "b,2", "c,2"]) == "b,1"
  expect newest_phone([",", "b,", "c,"]) == "b,"
  expect newest_phone(["a,", "b, ", "c,"]) == "b, "
}

test "a record's age is its own, and not one that filled its blank" {
  expect newest_phone(["a,", ",9", "c,1"]) == "c,9"
}

test "by is compared as text, by code points" {
  (older, newer) =
    each(("10", "9"), ("Z", "a"), ("2026", "2026-01"), ("z", "é"), ("\u{ff5e}", "\u{1f600}"))
  expect newest_phone(["a,{older}", "b,{newer}"]) == "b,{older}"
  expect newest_phone(["a,{newer}", "b,{older}"]) == "a,{newer}"
}

test "a column that's kept blank isn't filled, but its value can be replaced" {
  expect newest_phone([",1", "b,2"], is_kept_blank: true) == ",1"
  expect newest_phone(["a,1", "b,2"], is_kept_blank: true) == "b,1"
}
