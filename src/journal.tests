import system { FakeDisk }

with Fs, Disk, FileInfo, FileControl = FakeDisk.new()

// The slot and the first patch both cross the edges of the disk's sectors, so they can be torn.
const slot = Slot.new(500, 3)
const first_size = 2000

fn change(letter: u8, end: Size) -> List<Patch> {
  [1020, 1600, end].map(at => Patch { at, bytes: List.filled(10, letter) })
}

fn journaled(take file: io.File) -> JournaledFile {
  seen = file.stat()
  open(file, seen, slot)
}

fn contents() -> List<u8> {
  file = journaled(io.open("file"))
  file.read(slot.end(), file.size - slot.end())
}

fn patched(before: [u8], patches: [Patch]) -> List<u8> {
  var after = copy before
  for patch in patches {
    at = patch.at - slot.end()
    after.grow_to(at + patch.bytes.size, 0)
    after[at..at + patch.bytes.size].copy_from(patch.bytes)
  }

  after
}

// Commits a change with the power failing partway, and checks that it's all there or not at all.
fn commit_with_power_loss(letter: u8, after_changes: Int, seed: Int) {
  before = contents()
  patches = change(letter, slot.end() + before.size)
  var file = journaled(io.open_to_write("file"))
  Disk.power_loss_after = after_changes
  is_done = {
    file.commit(patches)
    true
  } catch _ {
    false
  }

  Disk.restart(seed)
  expect contents() == patched(before, patches) or (not is_done and contents() == before)
}

test "a power loss leaves all of a change or none, even while the last one is being finished" {
  io.save("file", List.filled(first_size, u8(0)))
  seed = each(0..6)
  commit_with_power_loss('a', each(0..10), seed)
  commit_with_power_loss('b', each(0..18), seed + 1)
}

// The tail crosses several sectors. It may stay without the change, but only as a whole.
fn append_with_power_loss(letter: u8, after_changes: Int, seed: Int) {
  before = contents()
  tail = List.filled(1500, letter)
  patches = change(letter + 1, slot.end() + before.size + tail.size)
  var file = journaled(io.open_to_write("file"))
  Disk.power_loss_after = after_changes
  is_done = {
    file.append(tail)
    file.commit(patches)
    true
  } catch _ {
    false
  }

  Disk.restart(seed)
  expect contents() == patched(before + tail, patches)
    or (not is_done and (contents() == before or contents() == before + tail))
}

test "a power loss never leaves part of a tail, or a change without its tail" {
  io.save("file", List.filled(first_size, u8(0)))
  seed = each(0..4)
  append_with_power_loss('a', each(0..14), seed)
  append_with_power_loss('c', each(0..22), seed + 1)
}

test "a tail that no commit followed is hidden, and then cut off" {
  io.save("file", List.filled(first_size, u8(0)))
  before = contents()
  var file = journaled(io.open_to_write("file"))
  file.append("a long tail")
  expect contents() == before

  file = journaled(io.open_to_write("file"))
  file.append("end")
  file.commit([])
  expect io.read("file")[slot.end()..] == before + "end".bytes
}

fn leave_in_slot(patches: List<Patch>) {
  bytes = encode(Change { size_before: first_size, patches }, slot)
  io.open_to_write("file").write_at(slot.at, bytes)
}

test "a change that's only in the slot is read, and is finished by the next commit" {
  io.save("file", List.filled(first_size, u8(0)))
  expected = patched(contents(), change('a', first_size))
  leave_in_slot(change('a', first_size))
  expect contents() == expected

  var file = journaled(io.open_to_write("file"))
  expect file.read(1018, 4) == [0, 0, 'a', 'a']
  file.commit([])
  expect io.read("file")[slot.end()..] == expected
}

test "a slot that would change the header, or a place far past the end, is refused" {
  io.save("file", List.filled(first_size, u8(0)))
  leave_in_slot(change('a', each(0, 1 << 40)))
  expect contents() fails InvalidSlot {}
}

test "a change that fills its slot reads back" (written: Change) {
  fitted = Slot.new(0, written.patches.size)
  expect decode(encode(written, fitted)) == written

  longest = written.patches.map(patch => Patch { ..patch, bytes: List.filled(max_patch_bytes, 1) })
  full = Change { ..written, patches: longest }
  expect decode(encode(full, fitted)) == full
}

test "a slot with a good checksum that no commit wrote is refused" {
  io.save("file", List.filled(first_size, u8(0)))
  var bytes = encode(Change { size_before: first_size, patches: change('a', first_size) }, slot)
  (at, byte) = each(
    (11, u8(0xff)),  // The file's size is negative.
    (12, u8(max_patch_bytes + 1)),
    (20, u8(0xff)),             // The first patch's offset is negative.
    (69, u8(max_patch_bytes)),  // A fourth patch runs past the end of the slot.
  )

  bytes[at] = byte
  bytes.store_le32(0, crc.crc32(0, bytes[4..]))
  io.open_to_write("file").write_at(slot.at, bytes)
  expect contents() fails InvalidSlot {}
}
