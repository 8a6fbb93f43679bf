// Keeps messages out of the user's files. After `>> FILE 2>&1`, even a refusal would spoil FILE.
import io
import system

// A file that can't be looked at is reported when the command opens it.
pub fn is_redirected_to(stream: Path, file: Path) -> Bool {
  (io.stat(file)?.kind == :file and io.is_same_file(stream, file)) catch _ { false }
}

// Whether the stream is a file that any argument names, by itself or joined to an option.
pub fn is_named_by_argument(stream: Path) -> Bool {
  for argument in Env.args() {
    if is_redirected_to(stream, "{argument}") { return true }
    if joined_value(argument) is some(value) and is_redirected_to(stream, "{value}") { return true }
  }

  false
}

// Returns the VALUE of `--name=VALUE`, `-o=VALUE` or `-oVALUE`.
fn joined_value(argument: system.Setting) -> system.Setting? {
  if not argument.starts_with("-") { return none }
  if argument.after_prefix("-o") is some(value) and not value.starts_with("=") { return value }
  parts = argument.split_settings("=")
  var value = try parts.get(1)
  for part in parts[2..] { value = "{value}={part}" }
  value
}

// Drops every message.
pub data Silence {}

pub Silence is Log {
  fn line(self, _line: LogLine) {}
  fn record(self, _record: system.LogRecord) {}
  fn is_enabled(self, _level: system.LogLevel) -> Bool { false }
}
