import ./dataset { Cell, KeyPart, Record, Table }
import ./samples { Sketch, plain_keys }

test "the groups are those of a slow model" (sketches: List<Sketch>) {
  data = samples.dataset_of(sketches)
  leaders = find_duplicates(data).leaders
  earliest = leaders.map(leader => leaders.find(leader) else panic("it came from that list"))
  expect earliest == samples.model_groups(data)
}

test "each merge follows from the earlier ones, and none is missing" (sketches: List<Sketch>) {
  data = samples.dataset_of(sketches)
  var groups = samples.ungrouped(data)
  for merge in find_duplicates(data).merges {
    (one, other) = (data.records[merge.one], data.records[merge.other])
    expect one.table == other.table and groups[merge.one] != groups[merge.other]
    expect samples.collide(one.cells, other.cells, data.tables[one.table].keys[merge.key], groups)
    samples.join(edit groups, merge.one, merge.other)
  }

  expect groups == samples.model_groups(data)
}

// Folders are unique by their label, and by their parent.
fn folders(rows: [(Cell, Cell)]) -> Dataset {
  Dataset {
    tables: [
      Table {
        name: "folders",
        id: none,
        columns: ["label", "parent"],
        keys: plain_keys([[0], [1]]),
        keeps_blank: [false, false],
      },
    ],
    records: rows.map(((label, parent)) => {
      Record { table: 0, export: :first, id: "", cells: [label, parent] }
    }),
  }
}

test "a chain reaction runs to its end, even when children come before their parents" {
  var rows = List<(Cell, Cell)>()
  for position in 0..1998 { rows.push((:null, :link(position + 2))) }
  for _ in 0..2 { rows.push((:text("top"), :null)) }
  leaders = find_duplicates(folders(rows)).leaders
  for level in 0..1000 { expect leaders[2 * level] == leaders[2 * level + 1] }
  expect Set.of(leaders).size == 1000
}

test "records that would match only if they were already one stay apart" {
  expect find_duplicates(folders([(:null, :link(0)), (:null, :link(1))])).merges == []
}

test "blanks match nothing" {
  blank: Cell = each(:null, :empty, :spelled_null(Frozen.of("NULL")))
  expect find_duplicates(folders([(blank, :null), (blank, :null)])).merges == []
}

// Whether two folders with these labels are merged by a key on the label.
fn labels_match(one: Cell, other: Cell, key: Key) -> Bool {
  data = folders([(one, :null), (other, :null)])
  tables: List<Table> = [Table { ..data.tables[0], keys: [key], keeps_blank: [true, true] }]
  find_duplicates(Dataset { tables, records: data.records }).merges.size == 1
}

test "if blanks match, they do so however they're spelled, and never match a value" {
  key = Key { parts: [KeyPart { column: 0, blanks_match: true, ignores_case: each(false, true) }] }
  blanks: List<Cell> = [:null, :empty, :spelled_null(Frozen.of("NULL"))]
  values: List<Cell> = [:text("null"), :text(" "), :link(0)]
  for blank in blanks {
    for other in blanks { expect labels_match(blank, other, key) }
    for value in values { expect not labels_match(blank, value, key) }
  }
}

fn match_ignoring_case(one: Str, other: Str) -> Bool {
  labels_match(:text(one), :text(other), Key { parts: [KeyPart { column: 0, ignores_case: true }] })
}

test "case is ignored by simple folding, which is neither lowercasing nor full folding" {
  // The last two are the Kelvin sign, and a letter that takes four bytes.
  for (one, other) in [
    ("É", "é"),
    ("ẞ", "ß"),
    ("ς", "Σ"),
    ("ſ", "s"),
    ("\u{212a}", "k"),
    ("𐐀", "𐐨"),
  ] {
    expect match_ignoring_case(one, other)
  }

  for (one, other) in [
    ("É", "e"),
    ("ß", "ss"),
    ("İ", "i"),
    ("ı", "I"),
    ("é", "e\u{301}"),
    ("a", "A "),
  ] {
    expect not match_ignoring_case(one, other)
  }
}
