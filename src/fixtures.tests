// Builds the small inputs that the modules' own tests write out as text.
import ./dataset { Cell, Dataset, Record, Table }
import ./exports { Loaded }
import ./merging
import ./schema
import ./sheets { SheetPair }

// One table's records, which all belong to the same merged row.
pub data Group { data: Dataset, sources: List<Size>, row_of: List<Size> }

// Each row has its cells between commas, and an empty one is a null.
pub fn group_of(table: Table, rows: [Str]) -> Group {
  records = rows.map(row => {
    cells = row.split(',').map(text => if text == "" { Cell.null } else { Cell.text(text) })
    Record { table: 0, export: :first, id: "", cells }
  })

  Group {
    data: Dataset { tables: [table], records },
    sources: List<Size>.filled_by(rows.size, position => position),
    row_of: List<Size>.filled(rows.size, 0),
  }
}

// Writes the cells as a row for `group_of`.
pub fn row_text(cells: [Cell]) -> Text {
  cells.map(cell => if cell is :text(text) { text } else { "" }).join(",")
}

// `files` has the text of each table's file in the first export and in the second.
pub fn load_texts(declared: Str, files: [(Text, Text)]) -> Loaded {
  parsed = schema.parse("schema", declared)
  pairs = files.map(((first, second)) => SheetPair {
    first: sheets.parse("first", first, parsed.null),
    second: sheets.parse("second", second, parsed.null),
  })

  exports.load(parsed, pairs)
}

// Merges rows of "who,team,nick,desk" that have the same `who`, and returns the merged ones. A
// later row is a newer one. `listed` has the columns of `newest`, and `keys` the keys besides
// `who`.
pub fn merged(rows: [Str], listed: Str, keys: Str = `["team", "nick"]`) -> List<Text> {
  newest = "\{\"by\": \"at\", \"columns\": [{listed}]}"
  table = "\{\"id\": null, \"unique\": [[\"who\"], {keys}], \"newest\": {newest}}"
  header = "who,team,nick,desk,at\n"
  var text = copy header
  for at, row in rows { text.add("{row},{at.zero_pad(2)}\n") }
  loaded = load_texts("\{\"tables\": \{\"t\": {table}}}", [(text, header)])
  merging.merge(loaded.data, []).cells.map(cells => row_text(cells[..4]))
}
