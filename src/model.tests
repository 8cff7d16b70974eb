// A slow model of the files that a world should give. It follows README.md and NOTES.md, works on
// old ids and text, and uses none of the program's code.
import json { quote }
import ./samples
import ./worlds { Rule, Shape, World, field }

// In all of these, `groups` names each entry's group by its earliest entry.

pub fn ungrouped(world: World) -> List<Size> { List<Size>.filled_by(world.entries.size, at => at) }

// The entry that a value refers to, if it's a reference.
pub fn target_of(world: World, position: Size, column: Size) -> Size? {
  entry = world.entries[position]
  table = try world.tables[entry.table].columns[column].refers_to
  world.entries.find_where(other => {
    other.table == table and other.export == entry.export and other.id == entry.values[column]
  })
}

pub fn is_blank(world: World, value: Str?) -> Bool {
  value is none or value == "" or value == world.null
}

// The message for the first likely null in the files, if the schema doesn't say how nulls are
// spelled.
pub fn null_refusal(world: World) -> Text? {
  if world.null is not none { return none }
  for entry in world.entries {
    table = world.tables[entry.table]
    for name in table.headers[if entry.export == "first" { 0 } else { 1 }] {
      column = table.columns.find_where(column => column.name == name) else continue
      text = entry.values[column] else continue
      if text is not "NULL" | `\N` { continue }
      role = if table.keys.any(key => key.columns.has(column)) {
        "key column"
      } else if table.keys.any(key => key.conditions.any(((at, _)) => at == column)) {
        `"where" column`
      } else if table.newest?.by == column {
        `"by" column`
      } else {
        "column"
      }

      return "{entry.export}/{table.name}.csv, line {entry.line}: "
        + "the {role} {quote(name)} has {text}. If that means null, add "
        + "\"null\": {quote(text)} to the schema, beside \"tables\". "
        + `If it's ordinary text, add "null": ""`
    }
  }

  none
}

pub fn collide(world: World, one: Size, other: Size, key: Rule, groups: [Size]) -> Bool {
  if [one, other].any(at => is_left_out(world, key, world.entries[at].values)) { return false }
  key.columns.all(column => match (target_of(world, one, column), target_of(world, other, column)) {
    (some(a), some(b)) => groups[a] == groups[b]
    else => are_alike(world, key, column, world.entries[one].values, world.entries[other].values)
  })
}

pub fn is_left_out(world: World, key: Rule, values: [Text?]) -> Bool {
  key.conditions.any(((column, choices)) => {
    not choices.has(if is_blank(world, values[column]) { none } else { values[column] })
  })
}

// Whether a key takes two records' values in one of its columns for the same.
fn are_alike(world: World, key: Rule, column: Size, one: [Text?], other: [Text?]) -> Bool {
  (a, b) = (one[column] else "", other[column] else "")
  if is_blank(world, a) or is_blank(world, b) {
    return key.blanks_match.has(column) and is_blank(world, a) and is_blank(world, b)
  }

  if key.ignore_case.has(column) { folded(a) == folded(b) } else { a == b }
}

// A world has just one capital outside ASCII.
fn folded(text: Str) -> Text { text.lower_ascii().replace("É", "é") }

// Two entries that are still apart, and a key that they share.
pub data Collision { one: Size, other: Size, key: Rule }

pub fn collisions(world: World, groups: [Size]) -> List<Collision> {
  var found = List<Collision>()
  for other, entry in world.entries {
    for one in 0..other {
      if groups[one] == groups[other] or world.entries[one].table != entry.table { continue }
      for key in world.tables[entry.table].keys {
        if collide(world, one, other, key, groups) { found.push(Collision { one, other, key }) }
      }
    }
  }

  found
}

pub fn final_groups(world: World) -> List<Size> {
  var groups = ungrouped(world)
  while collisions(world, groups).first() is some(next) {
    samples.join(edit groups, next.one, next.other)
  }

  groups
}

pub fn members(groups: [Size], earliest: Size) -> List<Size> {
  List<Size>.filled_by(groups.size, at => at).filter(at => groups[at] == earliest)
}

pub fn new_id(world: World, groups: [Size], position: Size) -> Text {
  table = world.entries[position].table
  "{Set.of(groups).count(earliest => earliest <= groups[position] and world.entries[earliest].table == table)}"
}

// An entry's values, with new ids for its references.
fn renumbered(world: World, groups: [Size], position: Size) -> List<Text?> {
  var values = copy world.entries[position].values
  for column, edit value in values {
    if target_of(world, position, column) is some(target) { value = new_id(world, groups, target) }
  }

  values
}

pub fn is_never_filled(table: Shape, column: Size) -> Bool {
  table.columns[column].is_kept_blank or table.keys.any(key => {
    key.blanks_match.has(column) or key.conditions.any(((at, _)) => at == column)
  })
}

// Whether a record with these values could collide with another by this key.
fn has_key(world: World, key: Rule, values: [Text?]) -> Bool {
  not is_left_out(world, key, values)
    and key.columns.all(
      column => key.blanks_match.has(column) or not is_blank(world, values[column])
    )
}

// Tries each later value in each blank that may be filled, and keeps it unless that completes a key
// that isn't its own record's.
pub fn plain_values(world: World, groups: [Size], earliest: Size) -> List<Text?> {
  table = world.tables[world.entries[earliest].table]
  var kept = renumbered(world, groups, earliest)
  for member in members(groups, earliest) {
    offered = renumbered(world, groups, member)
    for column, value in offered {
      if is_blank(world, value) or not is_blank(world, kept[column]) { continue }
      if is_never_filled(table, column) { continue }
      var tried = copy kept
      tried[column] = value
      completed = table.keys.filter(key => key.columns.has(column) and has_key(world, key, tried))
      if completed.all(key => have_same_key(world, key, tried, offered)) { kept = tried }
    }
  }

  kept
}

// Oldest first, and among equals the earliest last, so that the last value to be written wins.
fn by_age(world: World, groups: [Size], earliest: Size, by: Size) -> List<Size> {
  members(groups, earliest).reversed().sorted_by(member => {
    age = world.entries[member].values[by] else ""
    if is_blank(world, age) { [] } else { age.char_list().map(c => Int(c)) }
  })
}

// The plain values, with the newest in each listed column, among the records that no key's
// "where" bars from it.
pub fn wanted_values(world: World, groups: [Size], earliest: Size) -> List<Text?> {
  table = world.tables[world.entries[earliest].table]
  var kept = plain_values(world, groups, earliest)
  newest = table.newest else return kept
  met = table.keys.filter(key => not is_left_out(world, key, world.entries[earliest].values))
  for column in newest.columns {
    if is_never_filled(table, column) and is_blank(world, kept[column]) { continue }
    var givers = by_age(world, groups, earliest, newest.by)
    for key in met {
      if not key.columns.has(column) or key.conditions.any(((at, _)) => at == column) { continue }
      givers.retain(member => not is_left_out(world, key, world.entries[member].values))
    }

    for member in givers {
      value = renumbered(world, groups, member)[column]
      if not is_blank(world, value) { kept[column] = value }
    }
  }

  kept
}

// Each output record's values, under its earliest entry.
pub type Rows = Map<Size, List<Text?>>

pub fn wanted_rows(world: World, groups: [Size]) -> Rows {
  Map.of(Set.of(groups).keys(), earliest => (earliest, wanted_values(world, groups, earliest)))
}

pub fn merged_rows(world: World, groups: [Size]) -> Rows {
  var rows = wanted_rows(world, groups)
  loop {
    next = after_giving_way(world, groups, rows)
    if next == rows { return rows }
    rows = next
  }
}

// Compares every pair of records. One that breaks a key with another that has a better right to it
// gets its plain values in all of that key's columns.
pub fn after_giving_way(world: World, groups: [Size], rows: Rows) -> Rows {
  var next = copy rows
  for one, values in rows {
    table = world.entries[one].table
    for key in world.tables[table].keys {
      gives_way = not is_own(world, groups, key, one, values) and rows.any((other, others) => {
        other != one
          and world.entries[other].table == table
          and have_same_key(world, key, values, others)
          and (other < one or is_own(world, groups, key, other, others))
      })

      if not gives_way { continue }
      plain = plain_values(world, groups, one)
      for column in key.columns + key.conditions.map(((at, _)) => at) {
        next[one][column] = plain[column]
      }
    }
  }

  next
}

fn have_same_key(world: World, key: Rule, one: [Text?], other: [Text?]) -> Bool {
  has_key(world, key, one)
    and has_key(world, key, other)
    and key.columns.all(at => are_alike(world, key, at, one, other))
}

fn is_own(world: World, groups: [Size], key: Rule, earliest: Size, values: [Text?]) -> Bool {
  members(groups, earliest)
    .any(member => have_same_key(world, key, values, renumbered(world, groups, member)))
}

// Whether a column is listed, and the newest of the records that have a value in it has another.
fn is_not_newest(world: World, groups: [Size], earliest: Size, column: Size, kept: Text?) -> Bool {
  newest = world.tables[world.entries[earliest].table].newest else return false
  values = by_age(world, groups, earliest, newest.by)
    .map(member => copy renumbered(world, groups, member)[column])
    .filter(value => not is_blank(world, value))
  newest.columns.has(column) and values.last() is some(value) and value != kept
}

// The entries that lead from `start` back to itself, or none if they don't.
fn cycle_from(world: World, start: Size, next: fn(Size) -> Size?) -> List<Size>? {
  var cycle: List<Size> = [start]
  for _ in world.entries {
    target = try next(cycle[cycle.size - 1])
    if target == start { return cycle }
    cycle.push(target)
  }

  none
}

// The cycle that an output record is on in this column, with each record as its earliest entry.
pub fn cycle_of(
  world: World,
  groups: [Size],
  rows: Rows,
  earliest: Size,
  column: Size,
) -> List<Size>? {
  table = world.entries[earliest].table
  if world.tables[table].columns[column].refers_to != table { return none }
  cycle_from(world, earliest, from => rows.keys().first_where(other => {
    world.entries[other].table == table and new_id(world, groups, other) == rows[from][column]
  }))
}

// The same, unless an export has that cycle, record for record.
pub fn new_cycle_of(
  world: World,
  groups: [Size],
  rows: Rows,
  earliest: Size,
  column: Size,
) -> List<Size>? {
  cycle = try cycle_of(world, groups, rows, earliest, column)
  for member in members(groups, earliest) {
    exported = cycle_from(world, member, from => target_of(world, from, column)) else continue
    if exported.map(entry => groups[entry]) == cycle { return none }
  }

  cycle
}

fn line(values: [Text?]) -> Text { values.map(value => field(value)).join(",") + "\n" }

pub fn summary(world: World, groups: [Size]) -> Text {
  var filled = 0, replaced = 0, not_newest = 0, cycles = Set<(Size, List<Size>)>()
  rows = merged_rows(world, groups)
  for earliest, kept in rows {
    for column, had in renumbered(world, groups, earliest) {
      if new_cycle_of(world, groups, rows, earliest, column) is some(cycle) {
        cycles.add((column, cycle.sorted()))
      }

      if is_not_newest(world, groups, earliest, column, kept[column]) { not_newest += 1 }
      if had == kept[column] { continue }
      if is_blank(world, had) { filled += 1 } else { replaced += 1 }
    }
  }

  var text = "{world.entries.size.with_noun("record", "records")} became {Set.of(groups).size}.\n"
  if filled > 0 {
    text.add("Filled {filled.with_noun("blank", "blanks")}, listed in filled.csv.\n")
  }

  if replaced > 0 {
    text.add("Replaced {replaced.with_noun("value", "values")}, listed in filled.csv.\n")
  }

  if cycles.size > 0 {
    text.add("Made {cycles.size.with_noun("new cycle", "new cycles")}, listed in warnings.csv.\n")
  }

  if not_newest > 0 {
    values = not_newest.with_noun("newest value", "newest values")
    text.add("Passed over {values}, listed in warnings.csv.\n")
  }

  for position, table in world.tables {
    for at, key in table.keys {
      for export in ["first", "second"] {
        entries = world.entries.filter(entry => entry.table == position and entry.export == export)
        if entries.size > 0 and entries.all(entry => is_left_out(world, key, entry.values)) {
          text.add("No record of {table.name} in the {export} export ")
          text.add("meets the \"where\" of key {at + 1}.\n")
        }
      }
    }
  }

  text
}

// The name and the text of each CSV file in the output.
pub fn csv_files(world: World, groups: [Size]) -> Map<Text, Text> {
  var files = Map<Text, Text>()
  for table in world.tables {
    files["tables/{table.name}.csv"] = line(table.headers[0].map(name => some(copy name)))
  }

  files["ids.csv"] = "table,export,old_id,new_id\n"
  files["lost.csv"] = "table,new_id,column,kept,lost,lost_from\n"
  files["filled.csv"] = "table,new_id,column,value,filled_from\n"
  files["warnings.csv"] = "table,new_id,column,warning\n"
  rows = merged_rows(world, groups)
  for position, entry in world.entries {
    (table, id) = (world.tables[entry.table], new_id(world, groups, position))
    if table.id is not none {
      files["ids.csv"].add(line([table.name, entry.export, entry.id, id]))
    }

    if groups[position] != position { continue }

    kept = rows[position]
    row: List<Text?> = table.headers[0].map(name => {
      if table.columns.find_where(column => column.name == name) is some(at) {
        kept[at]
      } else {
        id
      }
    })

    files["tables/{table.name}.csv"].add(line(row))
    for column, winner in kept {
      if new_cycle_of(world, groups, rows, position, column) is not none {
        files["warnings.csv"].add(line([table.name, id, table.columns[column].name, "cycle"]))
      }

      if is_not_newest(world, groups, position, column, winner) {
        files["warnings.csv"].add(line([table.name, id, table.columns[column].name, "not newest"]))
      }

      if winner != renumbered(world, groups, position)[column] {
        holders = members(groups, position)
          .filter(member => renumbered(world, groups, member)[column] == winner)
        source = world.entries[holders[0]].label()
        files["filled.csv"].add(line([table.name, id, table.columns[column].name, winner, source]))
      }

      shown = if is_blank(world, winner) { none } else { winner }
      for member in members(groups, position) {
        value = renumbered(world, groups, member)[column]
        if is_blank(world, value) or value == winner { continue }
        source = world.entries[member].label()
        files["lost.csv"].add(line([
          table.name,
          id,
          table.columns[column].name,
          shown,
          value,
          source,
        ]))
      }
    }
  }

  files
}
