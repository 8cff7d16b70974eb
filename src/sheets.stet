// A CSV file that has been read.
import csv
import json { quote }
import ./dataset { Cell }
import ./invalid
import ./schema { Declaration }

// `number` is the line on which the row starts. No cell is a link yet.
pub data Line { number: Size, cells: List<Cell> }

// The CSV reader refuses a name that's repeated, unless it's empty, and `parse` refuses that.
pub type Header = List<Text>
  where every j in 0..it.size {
    every i in 0..j { it[i] != it[j] }
  }

// Each line has a cell for each name in the header.
pub data Sheet { file: Text, header: Header, lines: List<Line> }

// One table's sheets from both exports.
pub data SheetPair { first: Sheet, second: Sheet }

// A line's cell in the column with this name.
pub spec fn Sheet.cell(self, line: Line, column: Str) -> Cell? {
  line.cells.get(try @header.find(column))
}

// Whether each cell is blank, or else has text that isn't the spelling of a null.
pub spec fn are_nulls_blank(lines: [Line], null: Str?) -> Bool {
  every line in lines {
    every cell in line.cells { cell.is_blank() or (cell is :text(text) and null != text) }
  }
}

// `null` is the spelling of a null in the rows, if they have one.
pub fn parse(file: Str, text: Str, null: Str?) -> Sheet {
  claim if succeeds { are_nulls_blank(result.lines, null) }

  (names, lines) = read_lines(text, null) catch e {
    fail invalid.on_line(file, e.line, "{e.kind.message()}")
  }

  if names.is_empty() { fail invalid.in_file(file, "there is no header") }
  if names.has("") { fail invalid.in_file(file, "a column has no name") }
  Sheet { file, header: names, lines }
}

fn read_lines(text: Str, null: Str?) -> (List<Text>, List<Line>) {
  claim if succeeds { are_nulls_blank(result.1, null) }

  var reader = csv.named_reader(text, ','), nulls = List<Bool>(), lines = List<Line>()
  while reader.next_with_nulls(edit nulls) {
    cells = List<Cell>.filled_by(nulls.size, at => {
      if nulls[at] { :null } else { cell_of(reader.row[at], null) }
    })

    lines.push(Line { number: reader.line, cells })
  }

  (reader.names, lines)
}

fn cell_of(text: Str, null: Str?) -> Cell {
  claim result.is_blank() == (text == "" or null == text)

  if text == "" {
    :empty
  } else if null == text {
    :spelled_null(Frozen.of(copy text))
  } else {
    :text(text)
  }
}

// This is for a schema that doesn't say how nulls are spelled. As text, NULL or \N could win over a
// real value. In a key, it would join all the records that have no value there. In a "where", it
// would leave out records that the key should cover. As a "by", it would be newer than any date.
pub fn refuse_likely_nulls(sheet: Sheet, declaration: Declaration) {
  claim if succeeds { has_no_likely_nulls(sheet) }

  for line in sheet.lines {
    for at, cell in line.cells {
      if cell is :text(text) and (text == "NULL" or text == `\N`) {
        column = sheet.header[at]
        problem = "the {declaration.role_of(column)} {quote(column)} has {text}. "
          + "If that means null, add \"null\": {quote(text)} to the schema, beside \"tables\". "
          + "If it's ordinary text, add \"null\": \"\""
        fail invalid.on_line(sheet.file, line.number, problem)
      }
    }
  }
}

pub spec fn has_no_likely_nulls(sheet: Sheet) -> Bool {
  every line in sheet.lines {
    every cell in line.cells {
      if cell is :text(text) { text != "NULL" and text != `\N` }
    }
  }
}

pub spec fn have_no_likely_nulls(pairs: [SheetPair]) -> Bool {
  every pair in pairs {
    has_no_likely_nulls(pair.first) and has_no_likely_nulls(pair.second)
  }
}

// Fails at the first of these that the header doesn't have.
pub fn Sheet.require_columns(self, columns: [Text]) {
  claim if succeeds {
    every column in columns { @header.has(column) }
  }

  for column in columns { _ = @position_of(column) }
}

pub fn Sheet.position_of(self, column: Str) -> Size {
  @header.find(column) else fail invalid.in_file(@file, "there is no column {quote(column)}")
}

pub fn Sheet.positions_of(self, columns: [Text]) -> List<Size> {
  claim if succeeds {
    result.size == columns.size
      and every at, column in columns { @header.find(column) == result[at] }
  }

  var positions = List<Size>()
  for column in columns { positions.push(@position_of(column)) }
  positions
}
