// A CSV file that has been read.
import csv
import json { quote }
import ./dataset { Cell }
import ./invalid

// `number` is the line on which the row starts. No cell is a link yet.
pub data Line { number: Size, cells: List<Cell> }

// The CSV reader refuses a name that's repeated, unless it's empty, and `parse` refuses that.
pub type Header = List<Text>
  where every j in 0..it.size {
    every i in 0..j { it[i] != it[j] }
  }

// Each line has a cell for each name in the header.
pub data Sheet { file: Text, header: Header, lines: List<Line> }

// One table's sheets from both exports.
pub data SheetPair { first: Sheet, second: Sheet }

// A line's cell in the column with this name.
pub spec fn Sheet.cell(self, line: Line, column: Str) -> Cell? {
  line.cells.get(try @header.find(column))
}

pub fn parse(file: Str, text: Str) -> Sheet {
  (names, lines) = read_lines(text) catch e {
    fail invalid.on_line(file, e.line, "{e.kind.message()}")
  }

  if names.is_empty() { fail invalid.in_file(file, "there is no header") }
  if names.has("") { fail invalid.in_file(file, "a column has no name") }
  Sheet { file, header: names, lines }
}

fn read_lines(text: Str) -> (List<Text>, List<Line>) {
  var reader = csv.named_reader(text, ','), nulls = List<Bool>(), lines = List<Line>()
  while reader.next_with_nulls(edit nulls) {
    cells = List<Cell>.filled_by(nulls.size, at => {
      if nulls[at] { :null } else if reader.row[at] == "" { :empty } else { :text(reader.row[at]) }
    })

    lines.push(Line { number: reader.line, cells })
  }

  (reader.names, lines)
}

pub fn Sheet.position_of(self, column: Str) -> Size {
  @header.find(column) else fail invalid.in_file(@file, "there is no column {quote(column)}")
}

pub fn Sheet.positions_of(self, columns: [Text]) -> List<Size> {
  claim if succeeds {
    result.size == columns.size
      and every at, column in columns { @header.find(column) == result[at] }
  }

  var positions = List<Size>()
  for column in columns { positions.push(@position_of(column)) }
  positions
}
