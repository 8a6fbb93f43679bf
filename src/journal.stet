// Changes several places in a file at once, so that a crash leaves all of them changed or none.
//
// A change is first made durable in a slot of the file, with a checksum, and only then made in
// place. Reads see whatever is in the slot as if it had been made, so they needn't write to
// recover.
//
// The slot is a CRC-32 of the rest of it, the file's size before the change, and then patches: a
// byte for the size, 8 for the offset, and the new bytes. It's padded with zeros. One with a wrong
// checksum is empty.
//
// Bytes that are too many for the slot can be added to the end of the file ahead of a change. While
// they're written, the slot has a change with no patches, so readers stop at the earlier size.
import crc
import cursor
import io

const max_patch_bytes = 15

pub data Patch { at: Size, bytes: List<u8> } where 1 <= bytes.size <= max_patch_bytes

data Change { size_before: Size, patches: List<Patch> }

// Only what comes after the slot can be changed.
pub data Slot { at: Size, size: Size } where size >= 12

pub fn Slot.new(at: Size, max_patches: Size) -> Slot {
  Slot { at, size: 12 + max_patches * (9 + max_patch_bytes) }
}

pub fn Slot.end(self) -> Size { @at + @size }

// The caller has to hold the file's lock, and hold it alone to commit. Programs such as cp take no
// lock, so reads and commits fail unless the file is still as it was `seen`.
pub type JournaledFile {
  file: io.File,
  seen: io.Stat,  // when it was opened, or after the last commit
  slot: Slot,
  unfinished: Change?,
  pub readonly size: Size,
}

// The slot has a good checksum, but no commit could have written it.
pub data InvalidSlot {}

// `seen` has to be from before the caller read anything that it relies on, such as the slot's
// place.
pub fn open(take file: io.File, seen: io.Stat, slot: Slot) -> JournaledFile {
  size = seen.size
  bytes = file.read_exact(slot.at, slot.size) else fail InvalidSlot {}
  unfinished = decode(bytes) catch cursor.Error(_) { fail InvalidSlot {} }
  change = unfinished else return JournaledFile { file, seen, slot, unfinished: none, size }
  is_possible = slot.end() <= change.size_before <= size
    and change.patches.all(patch => slot.end() <= patch.at <= size + slot.size)

  if not is_possible { fail InvalidSlot {} }
  JournaledFile { file, seen, slot, size: change.size_after(), unfinished: change }
}

// This differs from `size` only while a change is unfinished.
pub fn JournaledFile.size_on_disk(self) -> Size { @seen.size }

fn JournaledFile.check_unchanged(self) {
  if @file.stat() != @seen { fail @file.error(:changed) }
}

fn Change.size_after(self) -> Size {
  var end = @size_before
  for patch in @patches { end = max(end, patch.at + patch.bytes.size) }
  end
}

fn encode(change: Change, slot: Slot) -> List<u8> {
  var bytes = List.filled(4, u8(0))
  bytes.put_le_i64(change.size_before)
  for patch in change.patches {
    bytes.push(u8(patch.bytes.size))
    bytes.put_le_i64(patch.at)
    bytes.extend(patch.bytes)
  }

  if bytes.size > slot.size {
    panic("a change has more patches than its slot was made for")
  }

  bytes.grow_to(slot.size, 0)
  bytes.store_le32(0, crc.crc32(0, bytes[4..]))
  bytes
}

fn decode(slot: [u8]) -> Change? {
  if slot.load_le32(0) != crc.crc32(0, slot[4..]) { return none }
  var input = cursor.new(slot[4..]), patches = List<Patch>()
  size_before = Size.of(Int.wrap(input.le64())) else fail InvalidSlot {}
  while not input.is_at_end() {
    size = input.u8()
    if size == 0 { break }
    if size > max_patch_bytes { fail InvalidSlot {} }
    at = Size.of(Int.wrap(input.le64())) else fail InvalidSlot {}
    patches.push(Patch { at, bytes: copy input.bytes(size) })
  }

  Change { size_before, patches }
}

pub fn JournaledFile.read(self, at: Size, size: Size) -> List<u8> {
  require at + size <= @size
  claim if succeeds { result.size == size }

  // The bytes are returned only if the file was found to be unchanged after they were read.
  claim if succeeds {
    after io.File.read_at returned _ {
      any io.File.stat returned now { now == @seen }
    }
  }

  // An unfinished change may not have lengthened the file yet.
  var bytes = List.filled(size, u8(0))
  if @file.read_at(at, edit bytes) < size and @unfinished is none { fail @file.error(:changed) }
  @check_unchanged()
  change = @unfinished else return bytes
  for patch in change.patches {
    for place in max(at, patch.at)..min(at + size, patch.at + patch.bytes.size) {
      bytes[place - at] = patch.bytes[place - patch.at]
    }
  }

  bytes
}

// The change is durable when this returns. If it fails, all of it may still take effect.
pub fn JournaledFile.commit(edit self, take patches: List<Patch>) {
  claim @size >= old @size

  // Nothing reaches the file but these patches, and those of an unfinished change before them.
  claim never uses files except [files.read, JournaledFile.carry_out]
  claim before JournaledFile.carry_out(_, change) {
    (change.patches == old patches and change.size_before == old @size) or change == old @unfinished
  }

  claim if succeeds {
    last JournaledFile.carry_out(_, change) returned _ and change.patches == old patches
  }

  @check_unchanged()

  // The slot is written again even for an unfinished change, since its sync may be what failed.
  if @unfinished is some(earlier) { @carry_out(earlier) }
  change = Change { size_before: @size, patches }
  @carry_out(change)
  @unfinished = none
  @size = change.size_after()
  @seen = @file.stat()
}

// Adds bytes that the next commit will refer to. Without that commit, all of them may stay, or
// none.
pub fn JournaledFile.append(edit self, bytes: [u8]) {
  claim @size == old @size + if succeeds { bytes.size } else { 0 }

  // Nothing reaches the file but these bytes at its end, and an unfinished change before them.
  claim never uses files except [files.read, JournaledFile.carry_out, JournaledFile.write_tail]
  claim before JournaledFile.carry_out(_, change) { change == old @unfinished }
  claim before JournaledFile.write_tail(file, tail) { file.size == old @size and tail == bytes }
  claim if succeeds { JournaledFile.write_tail returned _ }

  @check_unchanged()
  if @unfinished is some(earlier) { @carry_out(earlier) }
  @write_tail(bytes)
  @unfinished = none
  @seen = @file.stat()
  @size += bytes.size
}

fn JournaledFile.write_tail(self, tail: [u8]) {
  claim never uses files except [io.File.write_at, io.File.sync]

  // The tail isn't begun until the slot durably hides it, and is durable when this returns.
  claim before io.File.write_at(_, at, bytes) {
    (at == @slot.at and bytes.size == @slot.size and encode returned bytes)
      or (at == @size and bytes == tail and io.File.sync returned _)
  }

  claim before encode(change, _) { change.size_before == @size and change.patches.is_empty() }
  claim before io.File.sync {
    any io.File.write_at(_, at, bytes) returned _ { at == @slot.at and encode returned bytes }
  }

  claim if succeeds {
    (any io.File.write_at(_, at, bytes) returned _ { at == @size and bytes == tail })
      and after io.File.write_at returned _ { io.File.sync returned _ }
  }

  @file.write_at(@slot.at, encode(Change { size_before: @size, patches: [] }, @slot))
  @file.sync()
  @file.write_at(@size, tail)
  @file.sync()
}

fn JournaledFile.carry_out(self, change: Change) {
  claim never uses files except [io.File.write_at, io.File.sync, io.File.resize]
  claim before io.File.resize(_, size) { size == change.size_before and io.File.sync returned _ }

  // It writes only the slot and the patches, and no patch until there has been a sync.
  claim before io.File.write_at(_, at, bytes) {
    (at == @slot.at and bytes.size == @slot.size)
      or (io.File.sync returned _
        and any patch in change.patches { patch.at == at and patch.bytes == bytes })
  }

  // By then, the change is in the slot.
  claim before io.File.sync {
    any io.File.write_at(_, at, bytes) returned _ {
      at == @slot.at and encode(change) returned bytes
    }
  }

  // It stays there until all of its patches are durable.
  claim before io.File.write_at(_, at, bytes) {
    encode(change) returned bytes
      or (any patch in change.patches { patch.at == at and patch.bytes == bytes })
      or (are_written(change.patches)
        and after io.File.write_at returned _ { io.File.sync returned _ })
  }

  claim if succeeds { are_written(change.patches) }

  @file.write_at(@slot.at, encode(change, @slot))
  @file.sync()

  // If a sync failed in an earlier try, the space that it added stays lost until it's cut off.
  @file.resize(change.size_before)
  for patch in change.patches { @file.write_at(patch.at, patch.bytes) }
  @file.sync()

  // This needs no sync. If it's lost, the same patches are just made again.
  @file.write_at(@slot.at, List.filled(@slot.size, u8(0)))
}

spec fn are_written(patches: [Patch]) -> Bool {
  every patch in patches {
    any io.File.write_at(_, at, bytes) returned _ { at == patch.at and bytes == patch.bytes }
  }
}
