import system { FakeDisk }
import tasks

with Fs, Disk, FileInfo, FileControl = FakeDisk.new()

// Replaces the file slowly, as `pack` does.
fn replace_with(text: Str) {
  _old_file = before_replacing("rows")
  _ = tasks.sleep(2s)
  io.save("rows", text)
}

test "a command that waited while the file was replaced gets the new one" {
  io.save("rows", "old")
  purpose = each(Purpose.all)
  (_, contents) = tasks.all(
    () => replace_with("new"),
    () => {
      _ = tasks.sleep(1s)
      open("rows", purpose).read_all()
    },
  )

  expect contents == "new".bytes
}

test "a command never gives up waiting" {
  io.save("rows", "old")
  (_, contents) = tasks.all(
    () => {
      _in_use = open("rows", :reading)
      _ = tasks.sleep(70m)
    },
    () => {
      _ = tasks.sleep(1s)
      open("rows", :writing).read_all()
    },
  )

  expect contents == "old".bytes
}

type Tenths = Int where 1 <= it <= 30

// A loop of commands that each keep the file for a while.
data Loop { purpose: Purpose, delay: Duration = 0s, holds: Duration, times: Size = 1 }

// Returns the longest that one of them waited.
fn Loop.run(self) -> Duration {
  var longest = 0s
  _ = tasks.sleep(@delay)
  for _ in 0..@times {
    asked = Clock.monotonic()
    file = open("rows", @purpose)
    longest = max(longest, Clock.monotonic() - asked)

    // Nobody else may write meanwhile.
    if @purpose is :writing { file.add("x") }
    size = file.size()
    _ = tasks.sleep(@holds)
    expect file.size() == size
  }

  longest
}

fn reading_for(total: Duration, delay: Duration, holds: Duration) -> Loop {
  Loop { purpose: :reading, delay, holds, times: total / holds }
}

fn update_after(delay: Duration) -> Loop { Loop { purpose: :writing, delay, holds: 5ms } }

fn longest_waits(loops: [Loop]) -> List<Duration> {
  io.save("rows", "old")
  tasks.map(loops, each => each.run())
}

test "however short readers overlap, no command waits for over five seconds" (
  readers: [(Tenths, Tenths)?; 4],
  updates: [Tenths?; 4],
) {
  loops = readers
      .filter_map(given => given)
      .map(((delay, holds)) => reading_for(12s, 100ms * delay, 100ms * holds))
    + updates.filter_map(given => given).map(delay => update_after(200ms * delay))

  expect longest_waits(loops).all(waited => waited <= 5s)
}

test "twenty updates at once don't each wait for another round of readers" {
  loops = List.filled_by(3, turn => reading_for(20s, 300ms * turn, 900ms))
    + List.filled(20, update_after(1s))

  expect longest_waits(loops).all(waited => waited <= 2s)
}

test "an update gets its turn among long readers too" {
  loops = List.filled_by(3, turn => reading_for(120s, 4s * turn, 13s)) + [update_after(10s)]
  expect longest_waits(loops)[3] <= 60s
}

test "updates that keep coming don't shut readers out" {
  readers = List.filled_by(3, turn => reading_for(5s, 200ms * turn, 600ms))
  loops = readers + List.filled_by(400, turn => update_after(25ms * turn))
  expect longest_waits(loops).all(waited => waited <= 5s)
}

// As when `unpack` is piped into a loop of `get`s, which take two seconds by themselves.
test "a reader that depends on later readers is held up only briefly by updates" (
  updates: [Tenths?; 4],
) {
  io.save("rows", "old")
  loops = updates.filter_map(given => given).map(delay => update_after(60ms * delay))
  began = Clock.monotonic()
  _ = tasks.all(
    () => {
      _unpacking = open("rows", :reading)
      _ = reading_for(2s, 0s, 10ms).run()
      expect Clock.monotonic() - began <= 8s and io.read("rows") == "old".bytes
    },
    () => tasks.map(loops, each => each.run()),
  )

  expect io.read("rows").size == 3 + loops.size
}

test "another program's lock on every byte isn't taken for a request to hold back" {
  io.save("rows", "old")
  other = io.open("rows")
  expect Disk.lock(other.handle, 0, 1 << 61, :shared) is :done
  expect reading_for(1s, 0s, 1s).run() == 0s
}
