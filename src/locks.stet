// Commands take turns by locking the packed file itself. A lock lasts until its File is dropped.
import io

pub type Purpose = reading | writing

// Opens the file and waits for its lock, which only readers share.
pub fn open(path: Path, purpose: Purpose) -> io.File {
  // The command that had the lock may have put a new file at this path, so then we lock that one.
  loop {
    file = if purpose is :writing { io.open_to_write(path, create: false) } else { io.open(path) }
    is_current = {
      file.lock(shared: purpose is :reading)
      io.stat(path) is some(current) and current.is_same_file(file.stat())
    } catch io.Error { reason: :missing, .. } {
      false
    }

    if is_current { return file }
  }
}

// Locks the file that's about to be replaced, if there is one.
pub fn before_replacing(path: Path) -> io.File? {
  if io.stat(path) is some(found) and found.kind is :file { open(path, :writing) } else { none }
}
