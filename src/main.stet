// The command: reads a study file, and reports on it.
import cli
import io
import system
import ./report { Report }
import ./search
import ./study { Study }

// Simulates a sugar mill that loses the grid, and finds which loads its relays must shed.
data Options {
  file: cli.File,                    // the study, in JSON
  table: Text?,                      // test only this table of the study, and don't search
  max_tables: search.Budget = 5000,  // stop the search after this many tables
}

Options is cli.Cli {
  file as "STUDY", table as "--table NAME", max_tables as "--max-tables N"
}

fn named_table_report(mill: Study, name: Str) -> Report {
  named = mill.tables.first_where(named => named.name == name)
    else fail study.Invalid { message: "no table is named \"{name}\"" }
  report.of_table(mill, "Table \"{name}\"", named.table)
}

fn run(options: Options) -> u8 {
  mill = study.parse(io.read_text(options.file.path()))
  found = match options.table {
    some(name) => named_table_report(mill, name)
    none => report.of_findings(mill, search.explore(mill, options.max_tables))
  }

  io.with_stdout(add => add(found.text))
  if found.survives { 0 } else { 1 }
}

fn main() -> u8 {
  options = cli.read<Options>("islanding") catch e { return cli.report(e) }
  run(options) catch failure {
    message = match failure {
      io.Error(e) => "{e}"
      study.Invalid(e) => e.message
    }

    io.report(2, "islanding: {system.unquoted_line(message)}")
  }
}
