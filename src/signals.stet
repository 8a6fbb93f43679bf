// Lets a save remove its temporary file before a signal ends the program. Signals are caught only
// while there may be such a file, so at other times they end the program at once.
import io
import sockets
import tasks
import unix { SignalKind }

const stopping: List<SignalKind> = [:int, :term, :hup]

// A time limit could end the program during a long sync, before the file is removed.
const grace = forever

fn end_if(received: SignalKind?) {
  signal = received else return
  Signals.exit_with_signal(signal)
  tasks.quit(signal.exit_code())
}

// A signal cancels `save`, which has to look for that as it goes.
pub fn cancel_save<E>(save: fn() fails E) {
  (_, received) = sockets.until_signal(stopping, grace, () => {
    save() catch e {
      if not tasks.is_canceled() { fail e }
    }
  })

  end_if(received)
}

// Does as `io.save_or_print`, and asks after each piece whether a signal has come. `cancel_save`
// would make it a quarter slower: its watcher is a second task, and then the runtime leaves all the
// writing to the disk until the last sync.
pub fn save_or_print<E>(out: Path?, fill: fn(fn([u8]) fails io.Error) fails E | io.Error) {
  // A pipe or a terminal has no temporary file, and a write that's stuck there would hold us up.
  path = out else return io.save_or_print(out, fill)
  if io.stat(path) is some(found) and found.kind is not :file { return io.save_or_print(out, fill) }

  // Unlike `sockets.receive_signals`, this leaves alone a signal that was ignored at startup.
  :held(level, _) =
    Signals.catch(stopping, false, grace.ms()) else return io.save_or_print(out, fill)
  io.save_or_print(out, add => fill(piece => {
    add(piece)
    if Signals.received(level, 0) is :ok(_) { fail io.error(path, :canceled) }
  })) catch e {
    end_if(Signals.release(level, true))
    fail e
  }

  end_if(Signals.release(level, false))
}
