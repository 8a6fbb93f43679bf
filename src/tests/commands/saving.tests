// What `pack` and `unpack -o` may replace, and what they leave if they're stopped.
import unix
import server/scenarios {
  CommandResult, check_all_or_nothing, main_host, read_file, read_file_bytes, run_command,
  start_command, wait, write_file,
}
import ./helpers { file_names, refusal, sales, stores, with_packed, with_tool }

test "pack won't replace its input" with scenarios {
  with_tool(() => {
    expect run_command("pack sales.csv ./sales.csv")
      == refusal("the output would replace the input")
    expect read_file("sales.csv") == sales()
  })
}

test "unpack won't replace a file with text by its own rows" with scenarios {
  with_packed("m", stores, "--text", () => {
    before = read_file_bytes("m.rows")
    expect run_command("unpack m.rows -o m.rows") == refusal("the output would replace the input")
    expect read_file_bytes("m.rows") == before
  })
}

fn kept(name: Str) -> CommandResult { refusal("won't replace {name}: it isn't a packed file") }

test "pack won't replace another CSV, but does an empty or a damaged file" with scenarios {
  with_tool(() => {
    january = "day,units\n2027-01-07,3\n2027-01-08,\n"
    february = "day,units\n2027-02-07,5\n"
    write_file("jan.csv", january)
    write_file("feb.csv", february)
    expect run_command("pack feb.csv jan.csv") == kept("jan.csv")

    write_file("empty.rows", "")
    expect run_command("pack -q jan.csv empty.rows") == CommandResult {}
    expect run_command("unpack empty.rows") == CommandResult { stdout: january }

    write_file("ids.csv", "NARROW_ID,units\n1,2\n")
    expect run_command("pack --text -q feb.csv ids.csv") == kept("ids.csv")

    write_file("cut.rows", "NARROW02 and no more")
    expect run_command("pack --text -q feb.csv cut.rows") == CommandResult {}
    expect run_command("unpack cut.rows") == CommandResult { stdout: february }
  })
}

// Contents that are more or less like the start of a packed file.
type Start = mark(digit: u8) | part_of_mark(size: u8) | misspelled(at: u8, byte: u8) | other

fn Start.bytes(self) -> List<u8> {
  var bytes = copy "NARROW01".bytes
  match self {
    :mark(digit) => bytes[7] = '0' + digit % 10
    :part_of_mark(size) => bytes.truncate(Int(size) % 8)
    :misspelled(at, byte) => bytes[Int(at) % 8] = byte
    :other => bytes.clear()
  }

  bytes
}

test "pack replaces just a file that's empty or begins with a mark" (
  start: Start,
  rest: List<u8>,
  keeps_text: Bool,
) with scenarios {
  with_tool(() => {
    contents = concat([start.bytes(), rest])
    write_file("out", contents)
    names = file_names()
    outcome = run_command("pack -q {if keeps_text { "--text" } else { "" }} sales.csv out")
    if contents.is_empty() or "12345".chars.any(digit => contents.starts_with("NARROW0{digit}")) {
      expect outcome == CommandResult {} and run_command("unpack out").stdout == sales()
    } else {
      expect outcome == kept("out") and read_file_bytes("out") == contents
    }

    expect file_names() == names
  })
}

test "pack won't replace other data that takes the name while it's saving" with scenarios {
  with_tool(() => {
    if each(false, true) { write_file("out", "NARROW01") }
    scenarios.set_disk_fault(:slow(10ms))
    packer = start_command("pack -q sales.csv out")
    while not main_host().edit_disk(disk => disk.files.any((name, _) => name.contains(".out."))) {
      wait(5ms)
    }

    write_file("out", sales())
    expect packer.wait_for_exit(5s) == 1 and packer.stderr() == kept("out").stderr
    expect read_file("out") == sales()
      and file_names().filter(name => name.contains("out")) == ["out"]
  })
}

test "whatever fails, pack leaves the old file or the new one" with scenarios {
  with_tool(() => {
    write_file("sales.rows", "NARROW01 old")
    check_all_or_nothing("pack sales.csv sales.rows")
  })
}

test "a signal at any moment of a save ends it, with a whole output and no other file"
    with scenarios {
  with_packed("sales", sales(), () => {
    (command, new_output) = each(
      ("pack sales.csv out", read_file_bytes("sales.rows")),
      ("unpack sales.rows -o out", read_file_bytes("sales.csv")),
    )

    signal = each(unix.SignalKind.int, :term, :hup)
    scenarios.set_disk_fault(:slow(10ms))
    var moment = 5ms
    loop {
      write_file("out", "NARROW01 earlier")
      names = file_names()
      saver = start_command(command)
      wait(moment)
      if saver.exit_code() == 0 { break }
      saver.signal(signal)
      expect saver.wait_for_exit(100ms) == signal.exit_code() and saver.stderr() == ""
      expect file_names() == names
      expect read_file("out") == "NARROW01 earlier" or read_file_bytes("out") == new_output
      moment += 10ms
    }

    expect moment > 20ms
  })
}
