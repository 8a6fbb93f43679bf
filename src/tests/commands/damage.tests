// How the commands refuse a damaged file.
import server/scenarios { CommandResult, read_file_bytes, run_command, write_file }
import ./helpers { labels, refusal, sales, sections_of, unpacked_labels, with_packed, with_tool }

test "a file that isn't whole is refused" with scenarios {
  with_packed("sales", sales(), () => {
    expect run_command("get sales.csv 0") == refusal("can't use the file: it isn't a packed file")
    whole = read_file_bytes("sales.rows") else panic("it was packed")
    write_file("sales.rows", whole[..each(10, 100, whole.size - 1)])
    expect run_command("get sales.rows 0")
      == refusal("can't use the file: it's shorter than its header says")
  })
}

test "a flipped bit in a row is refused" with scenarios {
  with_tool(() => {
    write_file("units.csv", "units\n1\n2\n3\n")
    expect run_command("pack units.csv units.rows").exit_code == 0
    var bytes = read_file_bytes("units.rows") else panic("it was packed")
    bytes[sections_of(bytes).rows_at + 1] ^= 0x10
    write_file("units.rows", bytes)
    expect run_command(each("unpack units.rows", "get units.rows 1"))
      == CommandResult { ..refusal("can't use rows 0 to 2: they're damaged"), stdout: "units\n" }
  })
}

test "damaged text is refused, and rows that don't need it can be read" with scenarios {
  with_packed("labels", labels, "--text", () => {
    var bytes = read_file_bytes("labels.rows") else panic("it was packed")
    bytes[bytes.find_bytes("08:26") else panic("the text is stored")] ^= 1
    write_file("labels.rows", bytes)
    lines = unpacked_labels.lines()
    damaged = refusal("can't use row 1: its text in sold is damaged")
    expect run_command(each("get labels.rows 1", "unpack labels.rows"))
      == CommandResult { ..damaged, stdout: "{lines[0]}\n" }
    expect run_command("get labels.rows 0").stdout == "{lines[0]}\n{lines[1]}\n"
  })
}

// Returns the packed file for a month of sales. Each month's has the same size and layout.
fn packed_month(month: Int, options: Str) -> List<u8> {
  lines = List.filled_by(100, row => {
    "2027-0{month}-{(1 + row % (26 + month)).zero_pad(2)},{row % (5 + month)}\n"
  })

  write_file("month.csv", "day,units\n" + lines.join(""))
  expect run_command("pack -q {options} month.csv month.rows") == CommandResult {}
  read_file_bytes("month.rows") else panic("it was packed")
}

test "January's header before February's rows is refused as damage" with scenarios {
  with_tool(() => {
    options = each("", "--text")
    (january, february) = (packed_month(1, options), packed_month(2, options))
    join = sections_of(january).slot.at
    mixed = concat([january[..join], february[join..]])
    write_file("mix.rows", mixed)
    damaged = refusal("can't use rows 0 to 99: they're damaged")
    expect run_command(each("get mix.rows 90", "unpack mix.rows"))
      == CommandResult { ..damaged, stdout: "day,units\n" }
    expect run_command("set mix.rows 90 units=1") == damaged
    expect read_file_bytes("mix.rows") == mixed
  })
}
