// The command: reads a study file, and reports on it.
import cli
import io
import system
import ./report { Report }
import ./search
import ./step_check { check_same_verdict, check_still_no_survivor, has_same_verdict }
import ./study { Study }
import ./trial

// Simulates a sugar mill that loses the grid, and finds which loads its relays must shed.
data Options {
  file: cli.File,                    // the study, in JSON
  table: Text?,                      // test only this table of the study, and don't search
  max_tables: search.Budget = 5000,  // stop the search after this many tables
}

Options is cli.Cli {
  file as "STUDY", table as "--table NAME", max_tables as "--max-tables N"
}

fn named_table_report(mill: Study, name: Str) -> Report {
  claim fails == ((every each in mill.tables { each.name != name }) or check_same_verdict failed _)
  claim if succeeds {
    any each in mill.tables {
      each.name == name and result.survives == trial.survives_all(mill, each.table)
    }
  }

  named = mill.tables.first_where(named => named.name == name)
    else fail study.Invalid { message: "no table is named \"{name}\"" }
  check_same_verdict(mill, "table \"{name}\"", named.table)
  report.of_table(mill, "Table \"{name}\"", named.table)
}

fn search_report(mill: Study, budget: search.Budget) -> Report {
  // The verdict is good exactly when one of the tested tables survives.
  claim if succeeds {
    result.survives == any tested in search.explore(mill, budget).trials {
      trial.survives_all(mill, tested.table)
    }
  }

  claim fails == (check_same_verdict failed _ or check_still_no_survivor failed _)

  // The engineer's own tables get verdicts too.
  claim if succeeds {
    every named in mill.tables { has_same_verdict(mill, named.table) }
  }

  for named in mill.tables {
    check_same_verdict(mill, "table \"{named.name}\"", named.table)
  }

  findings = search.explore(mill, budget)
  best = findings.trials[findings.best]
  check_same_verdict(mill, "the best table found", best.table)
  if best.failed > 0 { check_still_no_survivor(mill, findings) }
  report.of_findings(mill, findings)
}

fn run(options: Options) -> u8 {
  // The study is read from the file that was named.
  claim before study.parse(text) {
    any io.read_text(path, _) returned contents { path == options.file.path() and contents == text }
  }

  // It describes the table that was named, or else the one that the search chose.
  claim before report.of_table(described, _, table) {
    match options.table {
      some(name) => any each in described.tables {
        each.name == name and identical(each.table, table)
      }
      none => if search.explore(described, options.max_tables) returns findings {
        identical(findings.trials[findings.best].table, table)
      }
    }
  }

  // One table is described, for the study that was read, and its verdict gives the exit code.
  claim report.of_table.calls.size <= 1
  claim before report.of_table(described, _, _) {
    last study.parse returned parsed and identical(parsed, described)
  }

  claim if succeeds {
    last report.of_table returned details and result == if details.survives { 0 } else { 1 }
  }

  // That verdict would be the same in steps of 1 ms.
  claim before report.of_table(described, _, table) { has_same_verdict(described, table) }

  // If a search says that no tested table survives, none of them does in steps of 1 ms.
  claim before report.of_findings(searched, findings) {
    (any tested in findings.trials { tested.failed == 0 }) or every tested in findings.trials {
      not trial.survives_all(searched.at_finest_step(), tested.table)
    }
  }

  // What is printed ends with that description.
  claim if succeeds {
    last report.of_table returned details
      and io.printed() is some(out)
      and out.ends_with(details.text)
  }

  mill = study.parse(io.read_text(options.file.path()))
  found = match options.table {
    some(name) => named_table_report(mill, name)
    none => search_report(mill, options.max_tables)
  }

  io.with_stdout(add => add(found.text))
  if found.survives { 0 } else { 1 }
}

fn main() -> u8 {
  claim run called or cli.read failed _
  claim every run(_) returned code { result == code }
  claim if run failed _ { result == 2 }

  options = cli.read<Options>("islanding") catch e { return cli.report(e) }
  run(options) catch failure {
    message = match failure {
      io.Error(e) => "{e}"
      study.Invalid(e) => e.message
    }

    io.report(2, "islanding: {system.unquoted_line(message)}")
  }
}
