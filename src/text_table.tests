import io
import system { FakeDisk }
import ./journal { Slot }

with Fs, Disk, FileInfo, FileControl = FakeDisk.new()

const slot = Slot.new(0, 0)

fn save(given: [Text], rare: Size = 0) -> TextTable {
  var found = Dictionary.new(), bytes = List.filled(slot.size, u8(0))
  for text in given { _ = found.add(text) }
  saved = TextTable {
    at: bytes.size,
    count: found.count(),
    rare,
    text_bytes: text_bytes_for(found),
    seed: 7,
  }

  saved.write(found, piece => bytes.extend(piece))
  expect bytes.size == saved.at + size_for(saved.count, saved.text_bytes)
  io.save("file", bytes)
  saved
}

fn opened() -> JournaledFile {
  file = io.open("file")
  seen = file.stat()
  journal.open(file, seen, slot)
}

fn labels(count: Size) -> List<Text> { List.filled_by(count, number => "L{number.zero_pad(3)}") }

test "each text is found at its position, and no other is found" {
  rare = labels(each(0, 70)).map(label => "{label}!")
  given = labels(each(0, 1, 63, 64, 65, 300)) + ["é".repeat(each(1, 64, 500))] + rare
  saved = save(given, rare.size)
  file = opened()
  for position, text in given {
    expect saved.find(file, text) == position and saved.find(file, text + "x") is none
    expect saved.read_block(file, position / 64)?.text(position % 64) == text.bytes
  }

  expect saved.find(file, "A") is none
}

test "any changed byte costs just its own block" {
  saved = save(labels(70))
  sound = io.read("file")
  for at in saved.at..sound.size {
    var bytes = copy sound
    bytes[at] ^= 0x04
    io.save("file", bytes)
    is_second = saved.at + 64 * 5 <= at < saved.seal_at(0) or at >= saved.seal_at(1)
    expect (saved.read_block(opened(), 0) is none) == not is_second
    expect (saved.read_block(opened(), 1) is none) == is_second
    expect saved.find(opened(), if is_second { "L069" } else { "L000" }) fails DamagedBlock {}
  }
}

test "a seal that's zeroed, or is another block's, gives no texts" {
  saved = save(labels(128))
  other = io.read("file")[saved.seal_at(1)..].map(byte => byte)
  io.open_to_write("file").write_at(saved.seal_at(0), each(other, List.filled(seal_bytes, u8(0))))
  expect saved.read_block(opened(), 0) is none
}
