// A CSV file that has been read.
import csv
import json { quote }
import ./dataset { Cell }
import ./invalid

// `number` is the line on which the row starts. No cell is a link yet.
pub data Line { number: Size, cells: List<Cell> }

// Each line has a cell for each name in the header.
pub data Sheet { file: Text, header: List<Text>, lines: List<Line> }

pub fn parse(file: Str, text: Str) -> Sheet {
  sheet = read_lines(file, text) catch e {
    fail invalid.on_line(file, e.line, "{e.kind.message()}")
  }

  if sheet.header.is_empty() { fail invalid.in_file(file, "there is no header") }
  if sheet.header.has("") { fail invalid.in_file(file, "a column has no name") }
  sheet
}

fn read_lines(file: Str, text: Str) -> Sheet {
  var reader = csv.named_reader(text, ','), nulls = List<Bool>(), lines = List<Line>()
  while reader.next_with_nulls(edit nulls) {
    cells = List<Cell>.filled_by(nulls.size, at => {
      if nulls[at] { :null } else if reader.row[at] == "" { :empty } else { :text(reader.row[at]) }
    })

    lines.push(Line { number: reader.line, cells })
  }

  Sheet { file, header: reader.names, lines }
}

pub fn Sheet.position_of(self, column: Str) -> Size {
  @header.find(column) else fail invalid.in_file(@file, "there is no column {quote(column)}")
}
