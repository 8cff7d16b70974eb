// Small datasets for the tests, and a slow model of which records belong together.
import ./dataset { Cell, Dataset, Key, KeyPart, Record, Table }

// With so few values, generated records often collide.
pub type Word = null | empty | a | b | c
pub data Sketch { is_project: Bool, words: [Word; 2], links: [u8?; 2] }

// Companies and projects have two columns of text, then a reference to a company and one to a
// project. So references can form cycles, and the keys overlap.
pub fn dataset_of(sketches: [Sketch]) -> Dataset {
  columns: List<Text> = ["name", "code", "company", "project"]
  keeps_blank = columns.map(_ => false)
  tables: List<Table> = [
    Table { name: "companies", id: none, columns, keys: plain_keys([[0], [1, 3]]), keeps_blank },
    Table {
      name: "projects",
      id: none,
      columns,
      keys: plain_keys([[2, 0], [3, 1], [2, 3]]),
      keeps_blank,
    },
  ]

  var records = List<Record>()
  for position, sketch in sketches {
    records.push(Record {
      table: if sketch.is_project { 1 } else { 0 },
      export: if position < sketches.size / 2 { :first } else { :second },
      id: "{position}",
      cells: [
        text_cell(sketch.words[0]),
        text_cell(sketch.words[1]),
        link_cell(sketches, sketch.links[0], is_to_project: false),
        link_cell(sketches, sketch.links[1], is_to_project: true),
      ],
    })
  }

  Dataset { tables, records }
}

// Keys that have these columns, and no options.
pub fn plain_keys(keys: [List<Size>]) -> List<Key> {
  keys.map(columns => Key { parts: columns.map(column => KeyPart { column }) })
}

fn text_cell(word: Word) -> Cell {
  match word {
    :null => :null
    :empty => :empty
    :a | :b | :c => :text(word.name)
  }
}

fn link_cell(sketches: [Sketch], choice: u8?, is_to_project: Bool) -> Cell {
  var targets = List<Size>()
  for position, sketch in sketches {
    if sketch.is_project == is_to_project { targets.push(position) }
  }

  if choice is some(n) and targets.size > 0 { :link(targets[Int(n) % targets.size]) } else { :null }
}

// Names each record's group by its earliest record. It compares every pair of records, and starts
// again until nothing changes.
pub fn model_groups(data: Dataset) -> List<Size> {
  var groups = ungrouped(data), has_changed = true
  while has_changed {
    has_changed = false
    for i, one in data.records {
      for j, other in data.records {
        if groups[i] == groups[j] or one.table != other.table { continue }
        if data.tables[one.table].keys.any(key => collide(one.cells, other.cells, key, groups)) {
          join(edit groups, i, j)
          has_changed = true
        }
      }
    }
  }

  groups
}

pub fn ungrouped(data: Dataset) -> List<Size> {
  List<Size>.filled_by(data.records.size, position => position)
}

pub fn join(edit groups: List<Size>, one: Size, other: Size) {
  (low, high) = (min(groups[one], groups[other]), max(groups[one], groups[other]))
  for edit group in groups {
    if group == high { group = low }
  }
}

pub fn collide(one: [Cell], other: [Cell], key: Key, groups: [Size]) -> Bool {
  key.parts.all(part => match (one[part.column], other[part.column]) {
    (:text(a), :text(b)) => a == b
    (:link(a), :link(b)) => groups[a] == groups[b]
    else => false
  })
}
