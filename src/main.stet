// The command line. It exits with 1 if the data or the request is refused, and with 2 for a wrong
// option or a file that can't be read or written.
import cli
import io
import system
import ./pack
import ./report
import ./source { BadInput }
import ./survey

// Chooses narrow fields for the records in a CSV file, and stores them as rows of a fixed size.
type Command =
  | plan(csv: cli.File)                  // report the best layout, and write nothing
  | pack(csv: cli.File, file: cli.File)  // write the rows to FILE, and report the savings

Command is cli.Cli

data Refused { message: Text }

fn run(command: Command) {
  match command {
    :plan(csv) => io.write_stdout(report.describe(survey.plan(source.open(csv.path()))))
    :pack(csv, file) => pack_file(csv.path(), file.path())
  }
}

fn pack_file(csv: Path, file: Path) {
  if io.is_same_file(csv, file) {
    fail Refused { message: "the output would replace the input" }
  }

  input = source.open(csv)
  planned = survey.plan(input)
  pack.save(input, planned, file)
  io.write_stdout(report.describe(planned))
}

fn complain(exit_code: u8, message: Str) -> u8 {
  io.report(exit_code, "narrow: {system.unquoted_line(message)}")
}

fn main() -> u8 {
  command = cli.read<Command>("narrow") catch e { return cli.report(e) }
  run(command) catch failure {
    return match failure {
      BadInput(bad) => complain(1, "line {bad.line}: {bad.message}")
      Refused(refused) => complain(1, refused.message)
      io.Error(e) => complain(2, e.unquoted())
    }
  }

  0
}
