// The command line. It exits with 1 if the data or the request is refused, and with 2 for a wrong
// option or a file that can't be read or written.
import cli
import io
import system
import ./added_texts { TooManyAdditions }
import ./bad_input { BadInput }
import ./changes { BadChange }
import ./header { Damaged }
import ./journal
import ./locks
import ./missing_word { MissingWord }
import ./outputs { Clash, UserFiles }
import ./pack { OtherData }
import ./printing
import ./report
import ./row_file { DamagedRows, DamagedTextTable, NoSuchRow }
import ./signals
import ./source { Source }
import ./survey
import ./text_reader { DamagedText }
import ./vocabulary { TooMuchText }

// Chooses narrow fields for the records in a CSV file, and stores them as rows of a fixed size.
type Command =
  | plan(csv: cli.File, Plan)                  // report the best layout, and write nothing
  | pack(csv: cli.File, file: cli.File, Pack)  // write the rows to FILE, and report the savings
  | get(file: cli.File, row: Size, Get)        // print a row as CSV. The first is row 0
  // update a row with FIELD=VALUE, or FIELD= for a missing value
  | set(file: cli.File, row: Size, changes: Changes)
  | unpack(file: cli.File, Unpack)  // print all the rows as CSV
  | report(file: cli.File)          // report a packed file's layout and savings

type Changes = List<Text> where it.size > 0

data Plan {
  text: Bool,  // allow any text, and keep every cell as it's written
}

data Pack {
  text: Bool,   // allow any text, and keep every cell as it's written
  quiet: Bool,  // print no report
}

data Get {
  count: Size = 1,        // how many rows to print
  missing: cli.AnyText?,  // print each missing value as WORD, such as NA
}

data Unpack {
  out: cli.File?,         // save them here instead
  missing: cli.AnyText?,  // print each missing value as WORD, such as NA
}

Command is cli.Cli
Plan is cli.Cli
Pack is cli.Cli { quiet as "-q --quiet" }
Get is cli.Cli { count as "-n --count", missing as "--missing WORD" }
Unpack is cli.Cli { out as "-o --out", missing as "--missing WORD" }

// A packed file is changed in place only by `RowFile.update`, through its journal. The texts that
// it needs are added to the end first.
claim never uses journal.JournaledFile.commit except [row_file.RowFile.update]
claim never uses journal.JournaledFile.append except [row_file.RowFile.update_keeping_text]

claim never uses files except [
  files.read,
  locks.open,
  journal.JournaledFile.commit,
  journal.JournaledFile.append,
  pack.save,
  io.save_or_print,
]

data BadMissingWord {}

// The file that the command reads.
fn Command.input(self) -> Path {
  match self {
    :plan(file, _)
      | :pack(file, _, _)
      | :get(file, _, _)
      | :set(file, _, _)
      | :unpack(file, _)
      | :report(file) => file.path()
  }
}

// The file that the command would replace.
fn Command.output(self) -> Path? {
  match self {
    :pack(_, file, _) => file.path()
    :unpack(_, unpack) => unpack.out?.path()
    :plan(_, _) | :get(_, _, _) | :set(_, _, _) | :report(_) => none
  }
}

fn Command.prints(self) -> Bool {
  match self {
    :plan(_, _) | :get(_, _, _) | :report(_) => true
    :pack(_, _, options) => not options.quiet
    :unpack(_, unpack) => unpack.out is none
    :set(_, _, _) => false
  }
}

fn Command.missing_word(self) -> MissingWord {
  given = match self {
    :get(_, _, get) => get.missing
    :unpack(_, unpack) => unpack.missing
    else => none
  }

  word = given else return missing_word.empty

  // An argument comes with escapes for any bytes that aren't UTF-8.
  missing_word.parse(system.raw_name_bytes(word.text())) else fail BadMissingWord {}
}

// Whether the command line is wrong in a way that std/cli doesn't look for.
fn Command.is_malformed(self) -> Bool {
  _ = @missing_word() catch _ { return true }
  self is :set(_, _, given) and not given.all(changes.is_well_formed)
}

fn Command.user_files(self) -> UserFiles {
  UserFiles.of_command(@input(), @output(), @is_malformed())
}

fn run(command: Command, user_files: UserFiles) {
  missing = command.missing_word()
  user_files.check_command(command.prints())
  match command {
    :plan(csv, options) => {
      input = source.open(csv.path())
      io.write_stdout(report.describe_plan(plan(input, options.text).header))
    }
    :pack(csv, file, options) => pack_file(csv.path(), file.path(), options, user_files)
    :get(file, row, get) => {
      opened = row_file.open(file.path())
      io.with_stdout(add => printing.write_csv(opened, row, get.count, missing, add))
    }
    :set(file, row, given) => update_row(file.path(), row, given)
    :unpack(file, unpack) => unpack_file(file.path(), unpack.out?.path(), missing)
    :report(file) => io.write_stdout(report.describe_file(row_file.open(file.path())))
  }
}

fn plan(input: Source, keeps_text: Bool) -> survey.Plan {
  claim if succeeds { result.header.is_no_larger_than_plain() }

  if keeps_text { survey.plan_keeping_text(input) } else { survey.plan(input) }
}

fn pack_file(csv: Path, file: Path, options: Pack, user_files: UserFiles) {
  pack.check_replaceable(file)
  input = source.open(csv)
  planned = plan(input, options.text)
  prints_report = not options.quiet and user_files.allows_report()
  signals.cancel_save(() => pack.save(input, planned, file))
  if prints_report { io.write_stdout(report.describe_plan(planned.header)) }
}

fn update_row(file: Path, row: Size, given: [Text]) {
  var opened = row_file.open_to_update(file)
  if opened.header.format.keeps_text {
    opened.update_keeping_text(row, changes.parse_keeping_text(given, opened.header.fields))
  } else {
    opened.update(row, changes.parse(given, opened.header.fields))
  }

  if opened.size() > opened.header.plain_bytes {
    Log.line("narrow: {system.unquoted_line(report.outgrown)}")
  }
}

fn unpack_file(file: Path, out: Path?, missing: MissingWord) {
  opened = row_file.open(file)
  signals.save_or_print(out, add => printing.write_csv(opened, 0, opened.header.rows, missing, add))
}

fn complain(exit_code: u8, message: Str) -> u8 {
  io.report(exit_code, "narrow: {system.unquoted_line(message)}")
}

fn run_and_report(command: Command, user_files: UserFiles) -> u8 {
  run(command, user_files) catch failure {
    return match failure {
      BadChange(bad) => complain(1, bad.message)
      BadInput(bad) => complain(1, "line {bad.line}: {bad.message}")
      BadMissingWord(_) => {
        rule = "UTF-8 of up to {missing_word.max_bytes} bytes"
        complain(2, "--missing has to be {rule}, without a comma, a double quote, CR or LF")
      }
      Clash(clash) => complain(1, clash.message)
      Damaged(damage) => complain(1, "can't use the file: {damage.reason}")
      DamagedRows(e) => complain(1, "can't use rows {e.first} to {e.last}: they're damaged")
      DamagedText(e) => complain(1, "can't use row {e.row}: its text in {e.field} is damaged")
      DamagedTextTable(e) => complain(1, "can't set {e.field}: its texts are damaged")
      NoSuchRow(e) => {
        complain(
          1,
          "there's no row {e.row}: the file has {e.rows.with_noun("row")}, numbered from 0",
        )
      }
      OtherData(file) => complain(1, "won't replace {file.name}: it isn't a packed file")
      TooManyAdditions(limit) => {
        reason = "updates have added {limit.most.with_commas()} entries and pieces of text"
        complain(1, "{reason}, which is the limit, so unpack the file and pack it again")
      }
      TooMuchText(limit) => {
        (count, bytes) = (limit.most_texts.with_commas(), limit.most_bytes.with_commas())
        complain(1, "too much text: the limit is {count} different texts, of {bytes} bytes in all")
      }
      io.Error(e) => complain(2, e.unquoted())
    }
  }

  0
}

// Deals with a command line that's wrong or asks for help.
fn report_usage(e: cli.Error, user_files: UserFiles) -> u8 {
  if e.reason is :help {
    user_files.check_help() catch clash { return complain(1, clash.message) }
  }

  // If lost help were left to the runtime, it would complain even where messages are dropped.
  code = cli.report(e)
  if Stdout.flush() is :failed(_) { complain(101, "the help couldn't be printed") } else { code }
}

fn main() -> u8 {
  command = cli.read<Command>("narrow", prints_help: false) catch e {
    named = UserFiles.of_arguments()
    with Log = named.messages() { return report_usage(e, named) }
  }

  user_files = command.user_files()
  with Log = user_files.messages() { run_and_report(command, user_files) }
}
