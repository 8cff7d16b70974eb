// Generates a schema, two exports and some marks, and writes them as a user's files. It uses none
// of the program's code.
import json { quote }
import random { Rng }
import unicode

// `refers_to` is a table's position.
pub data Column { name: Text, refers_to: Size?, is_kept_blank: Bool }

// A key. Each column is a position among its Shape's. A condition has the values that its column
// may have, with none for any blank.
pub data Rule {
  columns: List<Size>,
  blanks_match: List<Size> = [],
  ignore_case: List<Size> = [],
  conditions: List<(Size, List<Text?>)> = [],
}

// A table's "newest", by the positions of its columns.
pub data Recency { by: Size, columns: List<Size> }

// `columns` are in the first export's order, without the id. `headers` has each export's own.
pub data Shape {
  name: Text,
  id: Text?,
  columns: List<Column>,
  keys: List<Rule>,
  newest: Recency?,
  headers: List<List<Text>>,
}

// A value is none for a null. A reference is an old id. `id` is "line N" in a table without ids.
pub data Entry { table: Size, export: Text, line: Int, id: Text, values: List<Text?> }

// Entries are in order of table, export and line. A mark is the positions of two entries.
pub data World {
  null: Text?,
  tables: List<Shape>,
  entries: List<Entry>,
  marks: List<(Size, Size)>,
  files: Map<Text, Text>,
}

const exports: List<Text> = ["first", "second"]
const table_names: List<Text> = ["people", "teams", "a, \"b\"", "é.csv"]
const column_names: List<Text> = ["name", "Name", "up", "a,b", "say \"x\"", " ", "é\ny"]
const id_names: List<Text?> = ["id", "id", "key, old", none]

// Both exports draw from the same ids, some of which look like new ids, labels or each other.
const ids: List<Text> = ["1", "2", "3", "01", " 1", "7,8", "second:1", "line 2", "\"", "x\ny"]

// Some of these need quotes, or are also the name of a column or a table. None is one of the ids.
const spellings: List<Text?> = [none, none, none, "", "NULL", `\N`, "a,b", " ", "people"]

const awkward: List<Text> = [
  "A",
  "a ",
  "1",
  "01",
  "a,b",
  "\"a\"",
  "a\nb",
  "a\r\nb",
  "é",
  "ß",
  "ss",
  "null",
  "=1",
  "\u{feff}a",
  "NULL",
  `\N`,
]

// A world that has its schema, and nothing else yet.
fn World.new(null: Text?, tables: List<Shape>) -> World {
  var world = World { null, tables, entries: [], marks: [], files: Map() }
  world.files["schema"] = schema_text(tables, null)
  world
}

pub fn generate(seed: u64) -> World {
  var rng = random.new(seed)
  tables = generate_tables(edit rng)

  // Every id is chosen first, so that a reference can lead to any line of any table.
  var ids_of = Map<(Size, Text), List<Text>>()
  for table in 0..tables.size {
    for export in exports { ids_of[(table, export)] = rng.sample(ids, rng.below(8)) }
  }

  var world = World(pick(spellings, edit rng), tables)
  for table in 0..tables.size {
    for side in 0..2 { world.add_sheet(table, side, ids_of, edit rng) }
  }

  world.add_marks(edit rng)
  world
}

pub fn World.with_nulls_as_text(self) -> World {
  var world = World { ..self, null: "" }
  world.files["schema"] = schema_text(@tables, world.null)
  world
}

pub fn World.without_newest(self) -> World {
  var world = World { ..self, tables: @tables.map(table => Shape { ..table, newest: none }) }
  world.files["schema"] = schema_text(world.tables, world.null)
  world
}

// One table, in which newest values often clash. People are merged by "who". Few of their rows
// match by the other keys, which overlap, but nearly any mixture of two rows matches a third.
pub fn generate_crowded(seed: u64) -> World {
  var rng = random.new(seed)
  header: List<Text> = ["who", "team", "nick", "desk", "at"]
  columns = header.map(name => Column { name, refers_to: none, is_kept_blank: rng.chance(0.1) })
  keys: List<Rule> = [
    Rule { columns: [0] },
    Rule { columns: [1, 2], blanks_match: if rng.chance(0.2) { [1] } else { [] } },
    pick<Rule>(
      [
        Rule { columns: [2, 3] },
        Rule { columns: [2, 3], conditions: [(1, [none, "a", "b"])] },
        Rule { columns: [3], conditions: [(2, ["a"])] },
      ],
      edit rng,
    ),
  ]

  newest = Recency { by: 4, columns: rng.sample<Size>([1, 2, 3], rng.between(1, 3)) }
  table = Shape { name: "people", id: none, columns, keys, newest, headers: [header, header] }
  var world = World.of_table(table)
  letters: List<Text> = ["a", "b", "c", "d", "e"]
  for at, place in rng.sample(positions(25), 24) {
    (team, nick) = (place / 5, place % 5)
    var values: List<Text?> = [
      "{rng.below(16)}",
      letters[team],
      letters[nick],
      letters[(team + nick) % 5],
      "{rng.below(9)}",
    ]
    if rng.chance(0.25) { values[rng.between(1, 4)] = none }
    world.add_row(exports[at / 12], none, values)
  }

  world.add_marks(edit rng)
  world
}

// One table that refers to itself twice. Each export's references in a column are nearly a
// permutation, so most of its people are on cycles, which the merges by "who" keep, break and make.
pub fn generate_tangled(seed: u64) -> World {
  var rng = random.new(seed)
  header: List<Text> = ["id", "who", "boss", "partner", "at"]
  columns = header[1..].map(name => {
    refers_to: Size? = if name is "boss" | "partner" { 0 } else { none }
    Column { name, refers_to, is_kept_blank: rng.chance(0.2) }
  })

  newest = Recency { by: 3, columns: rng.sample<Size>([1, 2], rng.below(3)) }
  var keys: List<Rule> = [Rule { columns: [0] }]

  // With this key, a boss on a cycle may also not be the newest.
  if rng.chance(0.5) {
    keys.push(Rule { columns: [1], conditions: [(3, ["0", "1"])] })
  }

  table = Shape { name: "people", id: "id", columns, keys, newest, headers: [header, header] }
  var world = World.of_table(table)
  names = rng.between(2, 8)
  for export in exports {
    people = positions(rng.between(1, 6)).map(at => "{at}")
    (bosses, partners) = (rng.sample(people, people.size), rng.sample(people, people.size))
    for at, id in people {
      var values: List<Text?> = ["{rng.below(names)}", bosses[at], partners[at], "{rng.below(4)}"]
      if rng.chance(0.3) { values[rng.below(4)] = none }
      if rng.chance(0.2) { values[rng.between(1, 2)] = pick(people, edit rng) }
      world.add_row(export, id, values)
    }
  }

  world.add_marks(edit rng)
  world
}

// A world of one table, whose files have their headers and no rows yet.
fn World.of_table(table: Shape) -> World {
  var world = World(none, [table])
  for side, export in exports {
    world.files["{export}/{table.name}.csv"] = table.headers[side].join(",") + "\n"
  }

  world
}

// Adds a row to that table. Its id, if it has one, is the first column.
fn World.add_row(edit self, export: Str, id: Text?, values: List<Text?>) {
  edit text = @files["{export}/{@tables[0].name}.csv"]
  line = text.count("\n") + 1
  if id is some(name) { text.add("{name},") }
  text.add(values.map(value => field(value)).join(",") + "\n")
  @entries.push(Entry { table: 0, export, line, id: id else "line {line}", values })
}

fn pick<T: Copy>(items: [T], edit rng: Rng) -> T { rng.choice(items) else panic("there are some") }

fn positions(count: Size) -> List<Size> { List<Size>.filled_by(count, at => at) }

fn generate_tables(edit rng: Rng) -> List<Shape> {
  names = rng.sample(table_names, rng.between(1, 3))
  id_columns = names.map(_ => pick(id_names, edit rng))
  targets = positions(names.size).filter(table => id_columns[table] is not none)
  positions(names.size).map(table => {
    id = id_columns[table]
    columns = rng.sample(column_names, rng.between(if id is none { 1 } else { 0 }, 4)).map(name => {
      refers_to = if rng.chance(0.4) { rng.choice(targets) } else { none }
      Column { name, refers_to, is_kept_blank: rng.chance(0.15) }
    })

    var keys = List<Rule>()
    for _ in 0..min(columns.size, rng.below(5)) { keys.push(generate_key(columns, edit rng)) }

    var header = columns.map(column => copy column.name)
    if id is some(name) { header.insert(rng.below(header.size + 1), name) }
    var shuffled = copy header
    rng.shuffle(edit shuffled)
    newest = if rng.chance(0.5) { generate_recency(columns, edit rng) } else { none }
    Shape { name: names[table], id, columns, keys, newest, headers: [header, shuffled] }
  })
}

fn generate_recency(columns: [Column], edit rng: Rng) -> Recency? {
  by = try rng.choice(positions(columns.size).filter(at => columns[at].refers_to is none))
  Recency { by, columns: rng.sample(positions(columns.size), rng.below(columns.size + 1)) }
}

fn generate_key(columns: [Column], edit rng: Rng) -> Rule {
  chosen = rng.sample(positions(columns.size), rng.between(1, min(columns.size, 3)))
  if rng.chance(0.5) { return Rule { columns: chosen } }
  blanks_match = chosen.filter(_ => rng.chance(0.4))
  ignore_case = chosen.filter(at => columns[at].refers_to is none and rng.chance(0.5))
  conditions = rng.sample(
    positions(columns.size),
    min(columns.size, pick<Size>([0, 0, 1, 1, 2], edit rng)),
  ).map(at => (at, generate_choices(columns[at], edit rng)))
  Rule { columns: chosen, blanks_match, ignore_case, conditions }
}

// Most lists are long, so that records still collide often. No text here is a spelling of null.
fn generate_choices(column: Column, edit rng: Rng) -> List<Text?> {
  if column.refers_to is not none { return [none] }
  choices: List<Text?> = [none, "a", "b", "A"]
  rng.sample(choices, pick<Size>([1, 3, 4, 4], edit rng))
}

fn World.add_sheet(
  edit self,
  table: Size,
  side: Size,
  ids_of: Map<(Size, Text), List<Text>>,
  edit rng: Rng,
) {
  (shape, export) = (@tables[table], exports[side])
  header = shape.headers[side]
  ending = if rng.chance(0.3) { "\r\n" } else { "\n" }
  var text = if rng.chance(0.2) { "\u{feff}" } else { "" }
  text.add(header.map(name => field(name, rng.chance(0.2))).join(",") + ending)
  for id in ids_of[(table, export)] {
    if rng.chance(0.1) { text.add(ending) }
    var values = shape.columns.map(column => {
      if @null is some(spelling) and rng.chance(0.15) { return spelling }
      generate_value(column.refers_to.map(target => copy ids_of[(target, export)]), edit rng)
    })

    for column in shape.keys.flat_map(key => copy key.ignore_case) {
      if rng.chance(0.3) {
        values[column] = values[column].map(value => unicode.upper(value))
      }
    }

    // A lone null would be a blank line, which isn't a record.
    if header.size == 1 and values == [none] { values = [""] }
    line = text.count("\n") + 1
    fields = header.map(name => {
      column = shape.columns.find_where(column => column.name == name) else return field(id)
      field(values[column], rng.chance(0.2))
    })

    text.add(fields.join(",") + ending)
    @entries.push(Entry {
      table,
      export,
      line,
      id: if shape.id is none { "line {line}" } else { id },
      values,
    })
  }

  @files["{export}/{shape.name}.csv"] = if rng.chance(0.2) {
    text.trim_suffix(ending)
  } else {
    text
  }
}

// Most values are one of two, so that records often collide.
fn generate_value(targets: List<Text>?, edit rng: Rng) -> Text? {
  if rng.chance(0.25) { return pick<Text?>([none, none, ""], edit rng) }
  if targets is some(choices) { return rng.choice(choices) }
  if rng.chance(0.3) { pick(awkward, edit rng) } else { pick<Text>(["a", "b"], edit rng) }
}

fn World.add_marks(edit self, edit rng: Rng) {
  var header: List<Text> = ["table", "one", "other", "why"]
  rng.shuffle(edit header)
  var text = header.join(",") + "\n"
  for _ in 0..rng.below(7) {
    one = rng.choice(positions(@entries.size)) else break
    table = @entries[one].table
    others = positions(@entries.size).filter(at => at != one and @entries[at].table == table)
    other = rng.choice(others) else continue
    @marks.push((one, other))
    fields = header.map(column => match column {
      "table" => field(@tables[table].name)
      "one" => field(@entries[one].label())
      "other" => field(@entries[other].label())
      else => "a note"
    })

    text.add(fields.join(",") + "\n")
  }

  @files["marks"] = text
}

pub fn Entry.label(self) -> Text { "{@export}:{@id}" }

// One CSV field, which is quoted only if it has to be or `is_quoted` says so.
pub fn field(value: Str?, is_quoted: Bool = false) -> Text {
  text = value else return ""
  is_plain = text != ""
    and not text.starts_with("\u{feff}")
    and not text.chars.any(c => c is ',' | '"' | '\r' | '\n')
  if is_plain and not is_quoted { text } else { "\"{text.replace("\"", "\"\"")}\"" }
}

fn schema_text(tables: [Shape], null: Str?) -> Text {
  declarations = tables.map(table => {
    id = table.id.map(name => quote(name)) else "null"
    references = table.columns.filter_map(column => {
      "{quote(column.name)}: {quote(tables[try column.refers_to].name)}"
    })

    keys = table.keys.map(key => key_text(key, table))
    kept = table.columns.filter(column => column.is_kept_blank).map(column => quote(column.name))
    var fields: List<Text> = [
      "\"id\": {id}",
      "\"references\": \{{references.join(", ")}}",
      "\"unique\": [{keys.join(", ")}]",
      "\"keep_blank\": [{kept.join(", ")}]",
    ]

    if table.newest is some(newest) {
      (by, listed) = (quote(table.columns[newest.by].name), names_text(newest.columns, table))
      fields.push("\"newest\": \{\"by\": {by}, \"columns\": {listed}}")
    }

    "{quote(table.name)}: \{{fields.join(", ")}}"
  })

  setting = null.map(spelling => "\"null\": {quote(spelling)}, ") else ""
  "\{{setting}\"tables\": \{{declarations.join(", ")}}}"
}

fn key_text(key: Rule, table: Shape) -> Text {
  columns = names_text(key.columns, table)
  if key == (Rule { columns: key.columns }) { return columns }
  conditions = key.conditions.map(((at, choices)) => {
    listed = choices.map(choice => choice.map(text => quote(text)) else "null").join(", ")
    "{quote(table.columns[at].name)}: {if choices.size == 1 { listed } else { "[{listed}]" }}"
  })

  fields: List<Text> = [
    "\"columns\": {columns}",
    "\"blanks_match\": {names_text(key.blanks_match, table)}",
    "\"ignore_case\": {names_text(key.ignore_case, table)}",
    "\"where\": \{{conditions.join(", ")}}",
  ]

  "\{{fields.join(", ")}}"
}

fn names_text(columns: [Size], table: Shape) -> Text {
  "[{columns.map(at => quote(table.columns[at].name)).join(", ")}]"
}
