// Another program changes the file while it's open.
import io
import system { FakeDisk }
import tasks
import /src/printing
import /src/row_file { open, open_to_update }
import ./helpers { Cell, Row, pack_numbers, pack_rows, printed }

with Fs, Disk, FileInfo, FileControl = FakeDisk.new()

// Does what `cp` would, a moment later: it takes no lock, and writes over the file itself.
fn copy_over(bytes: [u8]) {
  _ = tasks.sleep(1s)
  file = io.open_to_write("rows")
  file.resize(0)
  file.write_at(0, bytes)
}

test "a file that's copied over while it's open is refused" {
  _ = pack_numbers("a\n5000\n5007\n5001\n", false)
  newer = io.read("rows")
  _ = pack_numbers("a\n1000\n1001\n1002\n", false)
  file = open("rows")
  copy_over(newer)
  expect file.read(0, 3) fails io.Error { reason: :changed, .. }
}

// The ways for another program to change the file without its lock.
type Meddling = copy_over(List<Row>) | change_byte(at: u16) | cut_to(size: u16) | add_bytes(u8)

fn Meddling.apply_to(self, before: [u8]) -> List<u8> {
  var after = copy before
  match self {
    :copy_over(other) => {
      _ = pack_rows(other, true)
      after = io.read("rows")
    }
    :change_byte(at) => after[Int(at) % before.size] ^= 1
    :cut_to(size) => after.truncate(Int(size) % before.size)
    :add_bytes(count) => after.grow_by(Int(count), 0)
  }

  after
}

test "whatever is done to an open file, no more rows are printed and no update lands" (
  first: Row,
  more: List<Row>,
  meddling: Meddling,
  cell: Cell,
) {
  given = [first] + more
  _ = pack_rows(given, true)
  original = io.read("rows")
  meddled = meddling.apply_to(original)
  io.save("rows", original)
  var file = open_to_update("rows")
  copy_over(meddled)

  var output = List<u8>()
  expect printing.write_csv(file, 0, given.size, piece => output.extend(piece)) fails io.Error {
    reason: :changed,
    ..,
  }

  expect output == "a,b,c\n".bytes

  // Its patches would be for a layout that the file may no longer have.
  changes = Map<Size, Int?>.of_pairs([(0, cell.value())])
  expect file.update(0, changes) fails io.Error { reason: :changed, .. }
  expect io.read("rows") == meddled
}
