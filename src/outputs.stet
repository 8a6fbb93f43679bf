// The rule on where output may go. After `>> FILE 2>&1`, even a refusal would spoil FILE, so
// nothing is printed to a file that a command reads or would replace. If the command line is wrong
// or asks for help, that goes for any file that an argument names.
import io
import system

const stdout: Path = "/dev/stdout"
const stderr: Path = "/dev/stderr"

// The user's files that output has to stay out of.
pub type UserFiles { input: Path?, output: Path?, includes_arguments: Bool }

// Why a command can't go ahead.
pub table Clash      | message: Str {
  prints_to_input    | "standard output is the file that's being read"
  replaces_input     | "the output would replace the input"
  prints_to_argument | "standard output is a file that an argument names"
}

pub fn UserFiles.of_command(input: Path, output: Path?, is_malformed: Bool) -> UserFiles {
  UserFiles { input, output, includes_arguments: is_malformed }
}

// This is for a command line that gave no command to run.
pub fn UserFiles.of_arguments() -> UserFiles {
  UserFiles { input: none, output: none, includes_arguments: true }
}

// Refuses a command that would print to its input, or save over it.
pub fn UserFiles.check_command(self, prints: Bool) {
  input = @input else return
  if prints and is_redirected_to(stdout, input) { fail Clash.prints_to_input }
  if @output is some(output) and io.is_same_file(input, output) { fail Clash.replaces_input }
}

pub fn UserFiles.check_help(self) {
  if @has(stdout) { fail Clash.prints_to_argument }
}

// Whether `pack` may print its report. Ask before the file is replaced, since the old one may live
// on under another name.
pub fn UserFiles.allows_report(self) -> Bool {
  not (@output is some(output) and is_redirected_to(stdout, output))
}

pub fn UserFiles.messages(self) -> Messages { Messages { are_dropped: @has(stderr) } }

fn UserFiles.has(self, stream: Path) -> Bool {
  (@input is some(input) and is_redirected_to(stream, input))
    or (@output is some(output) and is_redirected_to(stream, output))
    or (@includes_arguments and is_named_by_argument(stream))
}

// A file that can't be looked at is reported when the command opens it.
fn is_redirected_to(stream: Path, file: Path) -> Bool {
  (io.stat(file)?.kind == :file and io.is_same_file(stream, file)) catch _ { false }
}

// Whether the stream is a file that any argument names, by itself or joined to an option.
fn is_named_by_argument(stream: Path) -> Bool {
  for argument in Env.args() {
    if is_redirected_to(stream, "{argument}") { return true }
    if joined_value(argument) is some(value) and is_redirected_to(stream, "{value}") { return true }
  }

  false
}

// Returns the VALUE of `--name=VALUE`, `-o=VALUE` or `-oVALUE`.
fn joined_value(argument: system.Setting) -> system.Setting? {
  if not argument.starts_with("-") { return none }
  if argument.after_prefix("-o") is some(value) and not value.starts_with("=") { return value }
  parts = argument.split_settings("=")
  var value = try parts.get(1)
  for part in parts[2..] { value = "{value}={part}" }
  value
}

// Passes each message on to standard error, unless that's one of the user's files.
pub type Messages { are_dropped: Bool }

pub Messages is Log {
  fn line(self, line: LogLine) {
    if not @are_dropped { Log.line(line) }
  }

  fn record(self, record: system.LogRecord) {
    if not @are_dropped { Log.record(record) }
  }

  fn is_enabled(self, level: system.LogLevel) -> Bool { not @are_dropped and Log.is_enabled(level) }
}
