import ./fixtures { load_texts }
import ./merging

// Merges two exports of "id,who,boss" by `who`, and returns the new ids on each new cycle.
fn new_cycles(first: Str, second: Str) -> List<List<Size>> {
  declared = `{"tables": {"t": {"references": {"boss": "t"}, "unique": [["who"]]}}}`
  data = load_texts(declared, [files_of("id,who,boss", first, second)]).data
  merged = merging.merge(data, [])
  find_new_cycles(data, merged).map(cycle => cycle.rows.map(row => merged.numbering.rows[row].id))
}

// One table's files in both exports. The rows are separated by spaces.
fn files_of(header: Str, first: Str, second: Str) -> (Text, Text) {
  ("{header} {first}".replace(" ", "\n"), "{header} {second}".replace(" ", "\n"))
}

test "a cycle is old if either export has it, whichever records gave its references" {
  expect new_cycles("1,A,2 2,B,1", "").is_empty()
  expect new_cycles("1,A,2 2,B,", "7,B,8 8,A,7").is_empty()
  expect new_cycles("1,A,2 2,B, 3,A,4 4,B,3", "7,B,8 8,A,").is_empty()
}

test "one that an export's records only lead round is new" {
  expect new_cycles("1,A,2 2,B, 3,B,1", "") == [[1, 2]]
  expect new_cycles("1,A,2 2,B,3 3,A,", "") == [[1, 2]]
}

test "so is one that's shorter than the export's, or has its records in another order" {
  expect new_cycles("1,A,2 2,A,1", "") == [[1]]
  expect new_cycles("1,A,2 2,B,3 3,A,4 4,B,1", "") == [[1, 2]]
  expect new_cycles("1,A,2 2,B,3 3,C, 4,C,1", "7,A,9 8,B,7 9,C,8") == [[1, 2, 3]]
}

test "each cycle is found once, without the records that lead into it" {
  expect new_cycles("1,A,2 2,B,3 3,C, 4,D,3 5,E,", "6,C,7 7,B, 8,E,9 9,E,") == [[2, 3], [5]]
}

test "references between two tables make no cycle, though their columns are in the same place" {
  declared = `
    {"tables": {
      "t": {"references": {"to": "u"}, "unique": [["who"]]},
      "u": {"references": {"to": "t"}, "unique": [["who"]]}
    }}
    `
  files = [files_of("id,who,to", "1,A,1", "1,A,"), files_of("id,who,to", "1,B,", "1,B,1")]
  data = load_texts(declared, files).data
  merged = merging.merge(data, [])
  expect merged.cells == [[:text("A"), :link(1)], [:text("B"), :link(0)]]
  expect find_new_cycles(data, merged).is_empty()
}
