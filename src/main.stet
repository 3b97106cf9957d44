// onelist LIST... --date DATE --out FOLDER [--pauses FILE] [--buildings FILE] [--promises FILE]
//   [--front N] [--drop-repeats]
import cli
import csv
import file_trees
import io
import system
import time { Date }
import ./conversion { Conversion }
import ./promises
import ./records { Files, Source }
import ./register
import ./statement { statement }
import ./summary
import ./tables { Sheet }

// Converts the buildings' waiting lists into one seniority order.
data Options {
  lists: Lists,  // CSV files with the columns building, position, member, name and joined
  pauses: List<cli.File>,  // a CSV file with the columns member, from and to
  buildings: List<cli.File>,  // a CSV file with the column building, which names them all
  promises: List<cli.File>,  // a CSV file with the columns member and building: places to keep
  front: Front?,  // protect places 1 to N in every building
  drop_repeats: Bool,  // keep only a member's foremost row for each building
  date: Date,  // the day of the changeover, such as 2027-02-01
  out: cli.File,  // the folder to create for the result
}

type Lists = List<cli.File> where it.size > 0
type Front = Int where 1 <= it <= 100

Options is cli.Cli {
  lists as "LIST",
  pauses as "--pauses FILE",
  buildings as "--buildings FILE",
  promises as "--promises FILE",
  front as "--front N",
  drop_repeats as "--drop-repeats",
  date as "--date DATE",
  out as "--out FOLDER"
}

fn Options.protects_places(self) -> Bool { not @promises.is_empty() or @front is not none }

fn read_source(file: cli.File) -> Source {
  Source { name: "{file}", text: io.read_text(file.path()) }
}

fn read_files(options: Options) -> Files {
  Files {
    lists: options.lists.map(read_source),
    pauses: options.pauses.map(read_source),
    buildings: options.buildings.map(read_source),
    promises: options.promises.map(read_source),
  }
}

// The folder appears whole or not at all, and never replaces one that has anything in it.
fn save(converted: Conversion, sheets: [Sheet], separator: csv.Separator, folder: Path) {
  options = system.TreeOptions {
    max_total_bytes: Size.largest(),
    max_entries: Size.largest(),
    allow_empty_target: true,
  }

  file_trees.save_tree_with(folder, options, (edit tree) => {
    for sheet in sheets {
      tree.add_file(sheet.file_name, add => tables.write(converted, sheet, separator, add))
    }

    tree.add_folder("statements")
    for applicant, person in converted.register.people {
      tree.add_file("statements/{person.member}.txt", add => add(statement(converted, applicant)))
    }
  })
}

fn complain(message: Str) { io.print_error("onelist: {message}") }

// Returns whether the warnings were all written, which `complain` can't tell. They need no
// escaping, since a cell with a control character is refused, and a cli.File escapes its own name.
fn warn(warnings: [Text]) -> Bool {
  for warning in warnings {
    if Stderr.write("onelist: warning: {warning}\n") is not :done { return false }
  }

  true
}

fn refuse(problems: [Text]) -> u8 {
  for problem in problems { complain(problem) }
  1
}

fn main() -> u8 {
  // No result is written once anything that was meant for standard error has been lost.
  claim before save(_, _, _, _) {
    every Stderr.write(_) returned outcome { outcome is :done }
  }

  options = cli.read<Options>("onelist") catch e { return cli.report(e) }
  files = read_files(options) catch e {
    complain(e.unquoted())
    return 2
  }

  input = register.read(files, options.date, options.drop_repeats) catch e {
    return refuse(e.problems)
  }

  clash = promises.problems(input)
  if not clash.is_empty() { return refuse(clash) }

  if not warn(summary.warnings(input)) {
    complain("can't write a warning, so no result is written")
    return 3
  }

  converted = conversion.convert(input, options.front else 0)
  sheets = Sheet.all.filter(sheet => sheet is not :protections or options.protects_places())

  // A spreadsheet that wrote semicolons won't split a file at its commas.
  save(converted, sheets, records.list_separator(files.lists[0]), options.out.path()) catch e {
    complain("can't write the result: {e.detail()}")
    return 3
  }

  Console.print(summary.summary(converted, options.protects_places(), options.drop_repeats))
  0
}
