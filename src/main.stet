// The command line. It exits with 1 if the data or the request is refused, and with 2 for a wrong
// option or a file that can't be read or written.
import cli
import io
import system
import ./report
import ./source { BadInput }
import ./survey

// Chooses narrow fields for the records in a CSV file, and stores them as rows of a fixed size.
type Command =
  | plan(csv: cli.File)  // report the best layout, and write nothing

Command is cli.Cli

fn run(command: Command) {
  match command {
    :plan(csv) => io.write_stdout(report.describe(survey.plan(source.open(csv.path()))))
  }
}

fn complain(exit_code: u8, message: Str) -> u8 {
  io.report(exit_code, "narrow: {system.unquoted_line(message)}")
}

fn main() -> u8 {
  command = cli.read<Command>("narrow") catch e { return cli.report(e) }
  run(command) catch failure {
    return match failure {
      BadInput(bad) => complain(1, "line {bad.line}: {bad.message}")
      io.Error(e) => complain(2, e.unquoted())
    }
  }

  0
}
