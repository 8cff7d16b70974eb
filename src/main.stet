// The command line, and all of the reading and writing of files.
import cli
import file_trees { TreeWriter }
import io
import json { quote }
import system
import ./dataset { Dataset }
import ./exports
import ./faithful { is_faithful }
import ./fills
import ./invalid { Invalid }
import ./justification { are_justified }
import ./losses
import ./merging { Merged, Pair }
import ./output
import ./reasons
import ./schema { Schema }
import ./marking { are_marked_in }
import ./sheets { Sheet, SheetPair, are_nulls_blank }
import ./summary { Counts }
import ./warnings

// Merges two exports of the same application. Each is a folder with a CSV file for each table.
data Options {
  first: cli.File,      // the export whose values win
  second: cli.File,     // the other export
  schema: cli.File,     // a JSON file with the tables' references and unique keys
  out: cli.File,        // the folder to create
  separate: cli.File?,  // a CSV file with pairs of records that must not be joined
}

Options is cli.Cli {
  first as "FIRST",
  second as "SECOND",
  schema as "--schema FILE",
  out as "--out FOLDER",
  separate as "--separate FILE"
}

const would_join: u8 = 1
const bad_input: u8 = 2
const not_saved: u8 = 3

fn main() -> u8 {
  // What's merged is what the command line names, with all of its marks.
  claim before merging.merge(data, marks) {
    any cli.read<Options>(_, _, _, _, _) returned given {
      any load(options) returned loaded {
        identical(options, given) and identical(loaded.0, data) and loaded.1 == marks
      }
    }
  }

  // An export is never merged with itself.
  claim before merging.merge(_, _) {
    any cli.read<Options>(_, _, _, _, _) returned given {
      io.is_same_file(given.first.path(), given.second.path()) returned false
    }
  }

  // Nothing is saved but the result of a merge that succeeded.
  claim before save(_, saved_data, saved) { merging.merge(saved_data, _) returned saved }
  claim if merging.merge failed _ { result == would_join }
  claim if result == would_join { merging.merge failed _ }
  claim if result == 0 { save returned _ }
  claim never uses files except [files.read, save]

  // It's saved to --out, and only once that has been found to be outside both exports.
  claim before save(folder, _, _) {
    any cli.read<Options>(_, _, _, _, _) returned given {
      folder == given.out.path()
        and io.is_within(folder, given.first.path()) returned false
        and io.is_within(folder, given.second.path()) returned false
    }
  }

  // A second --separate would otherwise silently cancel the first.
  options = cli.read<Options>("unite", reject_repeats: true) catch e { return cli.report(e) }
  (data, marks) = {
    refuse_same_folder(options.first, options.second)
    refuse_output_inside(options.first, options.out)
    refuse_output_inside(options.second, options.out)
    load(options)
  } catch e {
    return match e {
      Invalid(problem) => report(bad_input, problem.message)
      io.Error(problem) => report(bad_input, problem.unquoted())
    }
  }

  merged = merging.merge(data, marks) catch conflict {
    io.print_error("unite: the keys would join separate records, so nothing was written")
    io.print_error(reasons.for_conflict(data, conflict).trim_end())
    return would_join
  }

  counts = save(options.out.path(), data, merged) catch e {
    return report(not_saved, "can't create {options.out.text()}: {e.reason}")
  }

  Console.print(summary.describe(data, merged, counts))
  0
}

fn report(exit_code: u8, message: Str) -> u8 {
  io.report(exit_code, "unite: {system.unquoted_line(message)}")
}

// Each record that has no whole key would come out twice.
fn refuse_same_folder(first: cli.File, second: cli.File) {
  if io.is_same_file(first.path(), second.path()) {
    fail Invalid { message: "the exports {first.text()} and {second.text()} are the same folder" }
  }
}

// Even a new folder would change the export that it's in.
fn refuse_output_inside(export: cli.File, out: cli.File) {
  if io.is_within(out.path(), export.path()) {
    fail invalid.in_file(out.text(), "--out has to be outside the export {export.text()}")
  }
}

fn load(options: Options) -> (Dataset, List<Pair>) {
  // The records are those of the two exports, as the schema describes them.
  claim if succeeds {
    any io.read(path, _) returned source {
      path == options.schema.path() and any schema.parse(_, parsed) returned declared {
        parsed == source and any read_tables(given, asked) returned sheet_pairs {
          identical(given, options)
            and identical(asked, declared)
            and is_faithful(result.0, declared, sheet_pairs)
        }
      }
    }
  }

  // The marks are those in the file that --separate names.
  claim if succeeds {
    if options.separate is some(file) {
      any read_sheet(path, _, null) returned sheet {
        path == file.path() and null is none and are_marked_in(sheet, result.1, result.0)
      }
    } else {
      result.1.is_empty()
    }
  }

  declared = schema.parse(options.schema.text(), io.read(options.schema.path()))
  refuse_undeclared_tables(options.first, declared)
  refuse_undeclared_tables(options.second, declared)
  loaded = exports.load(declared, read_tables(options, declared))

  file = options.separate else return (take loaded.data, [])
  marks = marking.read_marks(read_sheet(file.path(), file.text(), null: none), loaded)
  (take loaded.data, marks)
}

// A table that the schema forgot would otherwise be left out of the output without a word.
fn refuse_undeclared_tables(folder: cli.File, declared: Schema) {
  for name in io.list_names(folder.path()) {
    if name.starts_with(".") or not name.lower_ascii().ends_with(".csv") { continue }
    if not (name.strip_suffix(".csv") is some(table) and declared.tables.has(table)) {
      fail invalid.in_file(folder.text(), "the schema has no table for {quote(name)}")
    }
  }
}

fn read_tables(options: Options, declared: Schema) -> List<SheetPair> {
  claim if succeeds {
    result.size == declared.tables.size and every position, table in declared.tables.keys() {
      (first, second) = (result[position].first, result[position].second)
      read_table(options.first, table, declared.null) returned first
        and read_table(options.second, table, declared.null) returned second
    }
  }

  // In both exports, a null that's spelled as the schema says is blank, so it matches nothing.
  claim if succeeds {
    every pair in result {
      are_nulls_blank(pair.first.lines, declared.null)
        and are_nulls_blank(pair.second.lines, declared.null)
    }
  }

  declared.tables.keys().map(table => SheetPair {
    first: read_table(options.first, table, declared.null),
    second: read_table(options.second, table, declared.null),
  })
}

fn read_table(folder: cli.File, table: Str, null: Str?) -> Sheet {
  read_sheet("{folder.path()}/{table}.csv", "{folder.text().trim_suffix("/")}/{table}.csv", null)
}

// `name` is what messages call the file.
fn read_sheet(path: Path, name: Str, null: Str?) -> Sheet {
  claim if succeeds {
    any io.read_text(read_from, _) returned text {
      read_from == path and sheets.parse(name, text, null) returned result
    }
  }

  sheets.parse(name, io.read_text(path), null)
}

// The folder appears whole or not at all, and never replaces anything but an empty folder.
fn save(folder: Path, data: Dataset, merged: Merged) -> Counts {
  proved require are_justified(merged.merges, data) and merged.numbering.is_valid_for(data)
  claim never uses files except [file_trees.save_tree_with, add_files]
  claim before file_trees.save_tree_with(to, given, _) { to == folder and not given.replace_target }
  claim if succeeds {
    file_trees.save_tree_with returned _ and add_files returned _
  }

  claim before add_files(_, written_data, written) {
    identical(written_data, data) and written == merged
  }

  options = system.TreeOptions {
    max_total_bytes: Size.largest(),
    mode: 0o666,
    allow_empty_target: true,
  }

  var counts = Counts {}
  file_trees.save_tree_with(folder, options, (edit tree) => {
    counts = add_files(edit tree, data, merged)
  })

  counts
}

fn add_files(edit tree: TreeWriter, data: Dataset, merged: Merged) -> Counts {
  proved require are_justified(merged.merges, data) and merged.numbering.is_valid_for(data)
  claim never uses files except [TreeWriter.add_file]

  // Each file is written, under its own name.
  claim if succeeds {
    every position, file in output.table_csvs(data, merged) {
      is_added("tables/{data.tables[position].name}.csv", file.text)
    }
  }

  claim if succeeds {
    is_added("ids.csv", output.ids_csv(data, merged).text)
      and is_added("reasons.txt", reasons.for_every_merge(data, merged))
  }

  // Each report is written with all that was found for it.
  claim if succeeds {
    lost = losses.find_losses(data, merged)
    filled = fills.find_fills(data, merged)
    warned = warnings.find_warnings(data, merged)
    is_added("lost.csv", output.lost_csv(data, merged, lost).text)
      and is_added("filled.csv", output.filled_csv(data, merged, filled).text)
      and is_added("warnings.csv", output.warnings_csv(data, merged, warned.cells).text)
  }

  for position, file in output.table_csvs(data, merged) {
    add_file(edit tree, "tables/{data.tables[position].name}.csv", file.text)
  }

  add_file(edit tree, "ids.csv", output.ids_csv(data, merged).text)
  add_file(edit tree, "reasons.txt", reasons.for_every_merge(data, merged))

  lost = losses.find_losses(data, merged)
  add_file(edit tree, "lost.csv", output.lost_csv(data, merged, lost).text)
  filled = fills.find_fills(data, merged)
  add_file(edit tree, "filled.csv", output.filled_csv(data, merged, filled).text)
  warned = warnings.find_warnings(data, merged)
  add_file(edit tree, "warnings.csv", output.warnings_csv(data, merged, warned.cells).text)
  summary.count(filled, warned)
}

spec fn is_added(name: [u8], text: [u8]) -> Bool {
  any add_file(_, added_name, added) returned _ { added_name == name and added == text }
}

fn add_file(edit tree: TreeWriter, name: Str, text: Str) {
  claim if succeeds { TreeWriter.add_file(name: name) returned _ }

  tree.add_file(name, fill: add => add(text))
}
