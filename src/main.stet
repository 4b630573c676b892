// The command: reads a study file, and reports on it.
import cli
import io
import system
import ./study

// Simulates a sugar mill that loses the grid, and finds which loads its relays must shed.
data Options {
  file: cli.File,  // the study, in JSON
}

Options is cli.Cli { file as "STUDY" }

fn run(options: Options) -> u8 {
  mill = study.parse(io.read_text(options.file.path()))
  Console.print(mill.cases.size.with_noun("operating case", "operating cases"))
  0
}

fn main() -> u8 {
  options = cli.read<Options>("islanding") catch e { return cli.report(e) }
  run(options) catch failure {
    message = match failure {
      io.Error(e) => "{e}"
      study.Invalid(e) => e.message
    }

    io.report(2, "islanding: {system.unquoted_line(message)}")
  }
}
