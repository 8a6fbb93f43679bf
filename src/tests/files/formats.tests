// A file in each of the five formats, worked out by hand.
import codec
import crc
import io
import system { FakeDisk }
import /src/row_file { DamagedRows, open }
import ./helpers { pack_keeping_text, printed, set_cells }

with Fs, Disk, FileInfo, FileControl = FakeDisk.new()

fn from_hex(text: Str) -> List<u8> {
  codec.from_hex(text.words().list().join("")) else panic("the text is hex")
}

// A round trip can't see a change that's made to both the writer and the reader, and that would
// give wrong values for the files that people already have. So this one follows the format by hand.
fn file_worked_by_hand(has_checksums: Bool) -> List<u8> {
  head = concat([
    if has_checksums { "NARROW02" } else { "NARROW01" },
    from_hex("""
      b000000000000000
      0300000000000000 e803000000000000 0400000000000000
      0161 02 0100000000000000 02 52 fbffffffffffffff 0500000000000000
      0162 00 0000000000000000 01 54 0200000000000000 0000000000000000
        0700000000000000 0000000000010000
      0163 00 0100000000000000 08 50 0000000000000000 0000000000000000
      0164 ff 0000000000000000 04 52 0000000000000000 0100000000000000
      """),
  ])

  // The slot has an unfinished update of a file of 462 bytes. It sets the code at 414 to 0. With
  // checksums, those are 502 and 454, and it also sets the checksum at 404.
  slot = if has_checksums {
    from_hex("f601000000000000 01 c601000000000000 00  04 9401000000000000 696da3a4")
      + List.filled(193, u8(0))
  } else {
    from_hex("ce01000000000000 01 9e01000000000000 00") + List.filled(182, u8(0))
  }

  seals = from_hex(if has_checksums { "00000000 02000000 0000000000000000" } else { "" })
  side_table = from_hex("06 a5a5a5a5a5a5a580  08 6500000000000000  0000")
  row_bytes = from_hex("""
    ffffffffffffffff 00000000 0300 01 00
    a5a5a5a5a5a5a580 feffffff feff ff 00
    a4a5a5a5a5a5a580 59510000 ffff fe 00
    0000000000
    """)

  addition = from_hex("05 f7ffffffffffffff")
  concat([
    head,
    crc.crc32(0, head).le_bytes(),
    crc.crc32(0, slot).le_bytes(),
    slot,
    seals,
    side_table,
    row_bytes,
    addition,
  ])
}

test "a NARROW01 or NARROW02 file goes on reading the same" {
  io.save("rows", file_worked_by_hand(each(false, true)))
  expect printed() == """
    a,b,c,d
    0.10,7,-1,1970-01-01
    ,-9,-9176746534830234203,
    1.01,,,2027-01-07

    """
}

test "a NARROW01 or NARROW02 file can be updated" {
  io.save("rows", file_worked_by_hand(each(false, true)))

  // These reuse an entry of each kind, leave one unused, and add one.
  set_cells(1, [(1, "-10"), (2, "3"), (0, "1")])
  set_cells(2, [(0, "102")])
  expect printed() == """
    a,b,c,d
    0.10,7,-1,1970-01-01
    0.01,-10,3,
    1.02,,,2027-01-07

    """
}

test "a block that doesn't match its checksum isn't read or updated" {
  var bytes = file_worked_by_hand(true)
  bytes[each(408, 412, 421, 440, 501)] ^= 1
  io.save("rows", bytes)
  expect printed() fails DamagedRows { first: 0, last: 2 }
  expect set_cells(0, [(0, "5")]) fails DamagedRows { first: 0, last: 2 }
  expect io.read("rows") == bytes
}

// As with `file_worked_by_hand`, this follows the format and not the writer. It has a usual text, a
// rare one and an added one.
fn text_file_worked_by_hand() -> List<u8> {
  head = concat([
    "NARROW03",
    from_hex("""
      9800000000000000
      0400000000000000 e803000000000000 0200000000000000
      0161 02 0100000000000000 01 0200000000000000 0100000000000000 0700000000000000
        01 4d e803000000000000 0500000000000000
      0162 ff 0000000000000000 00 0000000000000000 0000000000000000 0000000000000000
        02 52 0000000000000000 0100000000000000
      """),
  ])

  packed_texts = from_hex("02 4e41  03 612c62  61c1cd8f 07000000 0000000000000000")
  slot = List.filled(132, u8(0))
  seals = from_hex("612eef97 01000000 0000000000000000")
  side_table = from_hex("04 0100000000000080  00000000")
  row_bytes = from_hex("5951 02 00  feff fd 00  0000 ff 00  ffff fe 00  000000")
  additions = from_hex("0c00 736f6f6e206f 81  72206c617465 0000 81  07 43efad1200000082")
  checksum = crc.crc32(0, head).le_bytes()
  concat([head, checksum, packed_texts, slot, seals, side_table, row_bytes, additions])
}

test "a NARROW03 file goes on reading the same" {
  io.save("rows", text_file_worked_by_hand())
  expect printed() == """
    a,b
    10.1,2027-01-07
    NA,
    "a,b",1970-01-01
    ,soon or late

    """
}

test "a NARROW03 file can be updated, even beside a damaged text" {
  var bytes = text_file_worked_by_hand()
  bytes[bytes.find_bytes("soon") else panic("the text is stored")] ^= 1
  io.save("rows", bytes)
  for field, text in ["a,b", "never"] { set_cells(3, [(field, text)]) }

  expect printed(3, 1) == "a,b\n\"a,b\",never\n"
}

test "a NARROW04 or NARROW05 file goes on reading the same" {
  numbers = concat([
    "NARROW04",
    from_hex("""
      5100000000000000
      0200000000000000 e803000000000000 0100000000000000 62feb4f7899ef94d
      0161 00 0000000000000000 01 52 0000000000000000 0100000000000000
      b95f4aa7
      """),
    List.filled(84, u8(0)),
    from_hex("412a433a 00000000 0000000000000000  000000  03 07  00000000"),
  ])

  with_text = concat([
    "NARROW05",
    from_hex("""
      6a00000000000000
      0200000000000000 e803000000000000 0100000000000000 7701ba1897d6a626
      0161 00 0000000000000000 00 0100000000000000 0000000000000000 0200000000000000
        01 4d 0000000000000000 0100000000000000
      d5e52953
      01 78  394e0952 02000000 0000000000000000
      """),
    List.filled(84, u8(0)),
    from_hex("286c8052 00000000 0000000000000000  fd 07  00000000000000"),
  ])

  (bytes, text) = each((numbers, "a\n3\n7\n"), (with_text, "a\nx\n7\n"))
  fingerprint = pack_keeping_text(text, :whole).fingerprint
  io.save("rows", bytes)
  expect printed() == text and open("rows").header.fingerprint == fingerprint
}
