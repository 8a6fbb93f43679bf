// Commands take turns by locking the packed file itself. A lock lasts until its File is dropped.
import io
import system

pub type Purpose = reading | writing

// Opens the file and waits for its lock, which only readers share. After a second, it says so.
pub fn open(path: Path, purpose: Purpose) -> io.File {
  notice_at = Clock.monotonic() + 1s
  var has_said = false

  // The command that had the lock may have put a new file at this path, so then we lock that one.
  loop {
    file = if purpose is :writing { io.open_to_write(path, create: false) } else { io.open(path) }

    // An endless wait would log a second notice of its own, so it's an hour at a time.
    wait = if has_said { 1h } else { max(notice_at - Clock.monotonic(), 0s) }
    is_current = {
      file.lock(wait, shared: purpose is :reading)
      io.stat(path) is some(current) and current.is_same_file(file.stat())
    } catch e {
      if e.reason is not :missing | :busy { fail e }
      if e.reason is :busy and not has_said {
        name = system.unquoted_line(path.display())
        Log.line("narrow: waiting for another command to finish with {name}")
        has_said = true
      }

      false
    }

    if is_current { return file }
  }
}

// Locks the file that's about to be replaced, if there is one.
pub fn before_replacing(path: Path) -> io.File? {
  if io.stat(path) is some(found) and found.kind is :file { open(path, :writing) } else { none }
}
