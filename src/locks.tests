import system { FakeDisk }
import tasks

with Fs, Disk, FileInfo, FileControl = FakeDisk.new()

// Replaces the file slowly, as `pack` does.
fn replace_with(text: Str) {
  _old_file = before_replacing("rows")
  _ = tasks.sleep(2s)
  io.save("rows", text)
}

test "a command that waited while the file was replaced gets the new one" {
  io.save("rows", "old")
  purpose = each(Purpose.all)
  (_, contents) = tasks.all(
    () => replace_with("new"),
    () => {
      _ = tasks.sleep(1s)
      open("rows", purpose).read_all()
    },
  )

  expect contents == "new".bytes
}

test "a command never gives up waiting" {
  io.save("rows", "old")
  (_, contents) = tasks.all(
    () => {
      _in_use = open("rows", :reading)
      _ = tasks.sleep(70m)
    },
    () => {
      _ = tasks.sleep(1s)
      open("rows", :writing).read_all()
    },
  )

  expect contents == "old".bytes
}
