// Reads the user's marks. Each is a pair of records that have to stay separate.
import json { quote }
import ./dataset { Dataset, Export }
import ./exports { Loaded }
import ./invalid
import ./merging { Pair }
import ./sheets { Line, Sheet }

// Whether there's a mark for each line of the sheet, made of the two records that the line names.
pub spec fn are_marked_in(sheet: Sheet, marks: [Pair], data: Dataset) -> Bool {
  marks.size == sheet.lines.size and every at, line in sheet.lines {
    names(sheet, line, "one", marks[at].one, data)
      and names(sheet, line, "other", marks[at].other, data)
  }
}

spec fn names(sheet: Sheet, line: Line, column: Str, position: Size, data: Dataset) -> Bool {
  data.records.get(position) is some(record)
    and sheet.cell(line, "table") is some(:text(table))
    and table == data.tables[record.table].name
    and sheet.cell(line, column) is some(:text(label))
    and label == "{record.export.name}:{record.id}"
}

// A mark that names no record is refused, since it would protect nothing.
pub fn read_marks(sheet: Sheet, loaded: Loaded) -> List<Pair> {
  proved require loaded.directory.indexes(loaded.data.records)
  claim if succeeds { are_marked_in(sheet, result, loaded.data) }

  sheet.require_columns(["table", "one", "other"])

  var marks = List<Pair>()
  for line in sheet.lines {
    one = find_record(sheet, line, "one", loaded)
    other = find_record(sheet, line, "other", loaded)
    if one == other {
      fail invalid.on_line(sheet.file, line.number, "a record can't be separate from itself")
    }

    marks.push(Pair { one, other })
  }

  marks
}

fn find_record(sheet: Sheet, line: Line, column: Str, loaded: Loaded) -> Size {
  proved require loaded.directory.indexes(loaded.data.records)
  claim if succeeds { names(sheet, line, column, result, loaded.data) }

  name = text_in(sheet, line, "table")
  table = loaded.data.tables.find_where(table => table.name == name)
    else fail invalid.on_line(sheet.file, line.number, "the schema has no table {quote(name)}")

  label = text_in(sheet, line, column)
  (export, id) = parse_label(label) else fail invalid.on_line(
    sheet.file,
    line.number,
    "{quote(label)} should be first:ID or second:ID",
  )

  loaded.directory.find(table, export, id)
    else fail invalid.on_line(sheet.file, line.number, "{name} has no record {quote(label)}")
}

fn text_in(sheet: Sheet, line: Line, column: Str) -> Text {
  :text(text) = line.cells[sheet.position_of(column)]
    else fail invalid.on_line(sheet.file, line.number, "the column {quote(column)} is blank")

  text
}

fn parse_label(label: Str) -> (Export, Str)? {
  (export, id) = label.cut(':')
  (try Export.from_name(export), try id)
}
