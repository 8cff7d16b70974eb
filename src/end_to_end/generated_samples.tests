// Compares the output with the model in samples.tests, for one schema with plain keys.
//
// generated_worlds.tests covers far more, but this adds three things. It checks the keys on the
// written tables themselves, so a mistake that the program shares with a model can't hide a
// duplicate. Its tables always refer to each other, by keys that overlap. And its input is a list
// of records and not a seed, so one that fails is shrunk to a few of them.
import server/scenarios { run_command, write_file }
import ./helpers { read_rows, with_empty_disk }
import ../dataset { Cell, Dataset, Export, Record }
import ../samples { Sketch }

// The schema of the sample datasets.
const sample_schema = `
  {"tables": {
    "companies": {
      "references": {"company": "companies", "project": "projects"},
      "unique": [["name"], ["code", "project"]]
    },
    "projects": {
      "references": {"company": "companies", "project": "projects"},
      "unique": [["company", "name"], ["project", "code"], ["company", "project"]]
    }
  }}
  `

// Writes out a sample as an export, and adds its records to `all`.
fn write_export(export: Export, sketches: [Sketch], edit all: List<Record>) {
  sample = samples.dataset_of(sketches)
  for position, table in sample.tables {
    var text = "id,name,code,company,project\n"
    for record in sample.records.filter(record => record.table == position) {
      values = record.cells.map(cell => show(cell, target => sample.records[target].id))
      text.add("{record.id},{values.join(",")}\n")
    }

    write_file("{export.name}/{table.name}.csv", text)
  }

  moved = List<Size>.filled_by(sample.records.size, position => all.size + position)
  for record in sample.records {
    all.push(Record { ..record, export, cells: record.cells.map(cell => cell.resolved(moved)) })
  }
}

fn show(cell: Cell, id_of: fn(Size) -> Text) -> Text {
  match cell {
    :null | :empty => ""
    :spelled_null(spelling) => spelling.value
    :text(text) => text
    :link(target) => id_of(target)
  }
}

test "the written files agree with a slow model" (first: List<Sketch>, second: List<Sketch>)
    with scenarios {
  with_empty_disk(() => {
    var records = List<Record>()
    write_export(:first, first, edit records)
    write_export(:second, second, edit records)
    write_file("s", sample_schema)
    expect run_command("first second --schema s --out out").exit_code == 0

    data = Dataset { tables: samples.dataset_of([]).tables, records }
    groups = samples.model_groups(data)
    new_ids = groups.map(earliest => {
      is_counted = List<Bool>.filled_by(
        earliest + 1,
        at => groups[at] == at and records[at].table == records[earliest].table,
      )
      is_counted.count(it => it)
    })

    tables = data.tables.map(table => read_rows("tables/{table.name}.csv"))
    expect tables.sum(rows => rows.size) == Set.of(groups).size

    var ids = List<List<Text>>(), lost = List<List<Text>>()
    for position, record in records {
      (table, new_id) = (data.tables[record.table], "{new_ids[position]}")
      ids.push([table.name, record.export.name, record.id, new_id])
      row = tables[record.table][new_ids[position] - 1]
      expect row[0] == new_id
      for column, cell in record.cells {
        (kept, value) = (row[column + 1], show(cell, target => "{new_ids[target]}"))
        if value == "" or value == kept { continue }
        expect groups[position] != position  // The earliest record's values win.
        lost.push([
          table.name,
          new_id,
          table.columns[column],
          kept,
          value,
          "{record.export.name}:{record.id}",
        ])
      }
    }

    expect read_rows("ids.csv").sorted() == ids.sorted()
    expect read_rows("lost.csv").sorted() == lost.sorted()
    for position, table in data.tables {
      for key in table.keys {
        values = tables[position]
          .map(row => key.parts.map(part => row[part.column + 1]))
          .filter(it => not it.has(""))
        expect Set.of(values).size == values.size
      }
    }
  })
}
