// Commands take turns by locking the packed file itself. A lock lasts until its File is dropped.
//
// Readers share that lock, so they could keep a writer out for ever by overlapping. A writer that
// waits for them therefore asks new ones to hold back. But a reader may depend on later ones, as an
// `unpack` does that's piped into a loop of `get`s. So a writer doesn't ask while any reader is
// overdue.
//
// They tell each other with shared locks on bytes far past the file's end, one for each millisecond
// of the clock. Those need no right to write, end with their command and decide only who goes next.
// Where they don't work, commands still take turns, in no order.
import io
import system { Disk }
import tasks

pub type Purpose = reading | writing

// Each is the byte for the start of 1970.
table Timeline | origin: Size {
  entries      | 1 << 52  // A reader locks the moment at which it got in.
  requests     | 1 << 53  // A writer locks the time for which new readers should hold back.
}

// A request runs out unless it's renewed, so a writer that's suspended holds nobody up for long.
const request_time = 1s
const century = 100 * 365 * 24h

// How long a reader may stay before it's overdue. It grows with the writer's wait, so that long
// readers can't keep it out either, but more slowly than a reader that's stuck grows old.
fn patience(waited: Duration) -> Duration { 3s + waited / 4 }

// Opens the file and waits for its lock, which only readers share. After a second, it says so.
pub fn open(path: Path, purpose: Purpose) -> io.File {
  claim if purpose is :reading { io.open_to_write never called }

  began = Clock.monotonic()
  var has_said = false

  // The command that had the lock may have put a new file at this path, so then we lock that one.
  loop {
    file = if purpose is :writing { io.open_to_write(path, create: false) } else { io.open(path) }
    is_current = {
      while not take_turn(file, purpose, Clock.monotonic() - began) {
        waited = Clock.monotonic() - began
        if waited >= 1s and not has_said {
          name = system.unquoted_line(path.display())
          Log.line("narrow: waiting for another command to finish with {name}")
          has_said = true
        }

        if tasks.sleep((waited / 20).clamp(1ms, 50ms)) is not :woke { fail file.error(:canceled) }
      }

      io.stat(path) is some(current) and current.is_same_file(file.stat())
    } catch io.Error { reason: :missing, .. } {
      false
    }

    if is_current { return file }
  }
}

// Tries once to get the lock.
fn take_turn(file: io.File, purpose: Purpose, waited: Duration) -> Bool {
  now = Clock.now()
  if purpose is :reading and Timeline.requests.is_marked(file, now, 1ms) { return false }
  file.lock(0s, shared: purpose is :reading) catch io.Error { reason: :busy, .. } {
    if purpose is :writing { ask_readers_to_hold_back(file, now, patience(waited)) }
    return false
  }

  if purpose is :reading { Timeline.entries.mark(file, now, 1ms) }
  true
}

// It doesn't ask while it's only writers that it waits for, or they could keep readers out in turn.
fn ask_readers_to_hold_back(file: io.File, now: Moment, allowed: Duration) {
  due = now - allowed
  has_overdue = Timeline.entries.is_marked(file, due - century, century)
  if not has_overdue and Timeline.entries.is_marked(file, due, allowed + 1ms) {
    Timeline.requests.mark(file, now, request_time)
  }
}

fn Timeline.mark(self, file: io.File, from: Moment, length: Duration) {
  _ = Disk.lock(file.handle, @origin + from.ms(), length.ms(), :shared)
}

// Whether another command has marked any of that time. A lock on the whole file isn't a mark, and
// on NFS the file's own lock is one.
fn Timeline.is_marked(self, file: io.File, from: Moment, length: Duration) -> Bool {
  Disk.is_locked(file.handle, @origin + from.ms(), length.ms()) is :locked
    and Disk.is_locked(file.handle, 0, 1) is :unlocked
}

// Locks the file that's about to be replaced, if there is one.
pub fn before_replacing(path: Path) -> io.File? {
  if io.stat(path) is some(found) and found.kind is :file { open(path, :writing) } else { none }
}
