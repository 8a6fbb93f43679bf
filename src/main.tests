// These tests run the real main on a simulated machine.
import codec
import crc
import unix
import server/scenarios {
  CommandResult, check_all_or_nothing, check_concurrent, main_host, read_file, read_file_bytes,
  run_command, start_command, wait, write_file,
}

// Forty sales, with one huge order and one missing price.
fn sales() -> Text {
  lines = List.filled_by(40, row => {
    store = [5, 70_000_000_001, -3][row % 3]
    units = if row == 7 { 5_000_000_001 } else { row }
    price = if row == 9 { "" } else { "{10 + row}.{25 + 50 * (row % 2)}" }
    "{1000 * row * row + row},2027-01-{(1 + row % 28).zero_pad(2)},{store},{units},{price}\n"
  })

  "order,day,store,units,price\n" + lines.join("")
}

fn with_tool(scene: fn()) {
  scenarios.run(main, autostart: false, files: [("sales.csv", sales())], scene)
}

fn refusal(message: Str) -> CommandResult {
  CommandResult { exit_code: 1, stderr: "narrow: {message}\n" }
}

const sales_report = """
  field  offset  bytes  exceptions  stored as
  order       0      4           0  base 0, step 1
  day         4      1           0  base 2026-09-10, step 1 day
  store       5      1           0  table of 3 values
  units       6      1           1  base 0, step 1
  price       7      1           0  base 0.25, step 0.50

  rows            320 bytes  40 x 8, with 0 of padding
  side table        9 bytes  1 x 9
  code tables      24 bytes
  overhead        514 bytes
  total           867 bytes
  plain layout  2,114 bytes
  saved         1,247 bytes  59.0%

  """

test "plan reports the layout and the savings" with scenarios {
  with_tool(() => {
    expect run_command("plan sales.csv") == CommandResult { stdout: sales_report }
  })
}

test "plan says when the plain layout is kept" with scenarios {
  with_tool(() => {
    write_file("wide.csv", "id\n" + List.filled_by(50, row => "{row.pow(11)}\n").join(""))
    expect run_command("plan wide.csv").stdout.ends_with(" 0 bytes  the plain layout is kept\n")
  })
}

test "bad input is refused with its line" with scenarios {
  with_tool(() => {
    write_file("bad.csv", "a,b\n1,2\n3\n")
    expect run_command("plan bad.csv") == refusal("line 3: expected 2 cells, but found 1")
    expect run_command("plan x")
      == CommandResult { exit_code: 2, stderr: "narrow: x: no such file or folder\n" }
  })
}

const try_text = ". To keep cells as they're written, use --text"

test "a label is refused, with the suggestion of --text" with scenarios {
  with_tool(() => {
    write_file("l.csv", "store,units\nCA_1,3\n")
    expect run_command(each("plan l.csv", "pack l.csv l.rows"))
      == refusal("line 2: store: \"CA_1\" isn't a number or a date{try_text}")
  })
}

test "a cell that's too large for another's decimal places is refused along with it"
    with scenarios {
  with_tool(() => {
    reason =
      "price: \"129.99\" doesn't fit in 64 bits at the 17 decimal places of \"0.30000000000000004\""
    command = each("plan p.csv", "pack p.csv p.rows")
    write_file("p.csv", "price\n0.30000000000000004\n19.99\n129.99\n")
    expect run_command(command) == refusal("line 4: {reason} on line 2{try_text}")
    write_file(
      "p.csv",
      "rate,price\n0.000000000000000001,129.99\n0.5,19.99\n0.25,0.30000000000000004\n",
    )
    expect run_command(command) == refusal("line 2: {reason} on line 4{try_text}")
  })
}

test "pack writes a file of the size that it reports" with scenarios {
  with_tool(() => {
    expect run_command("pack sales.csv sales.rows") == CommandResult { stdout: sales_report }
    expect read_file_bytes("sales.rows")?.size == 867
  })
}

test "pack -q writes the same file, and prints nothing" with scenarios {
  with_tool(() => {
    expect run_command("pack sales.csv sales.rows").exit_code == 0
    expect run_command("pack -q sales.csv quiet.rows") == CommandResult {}
    expect read_file_bytes("quiet.rows") == read_file_bytes("sales.rows")
  })
}

test "pack won't replace its input" with scenarios {
  with_tool(() => {
    expect run_command("pack sales.csv ./sales.csv")
      == refusal("the output would replace the input")
    expect read_file("sales.csv") == sales()
  })
}

test "whatever fails, pack leaves the old file or the new one" with scenarios {
  with_tool(() => {
    write_file("sales.rows", "NARROW01 old")
    check_all_or_nothing("pack sales.csv sales.rows")
  })
}

// Saves the text as NAME.csv, and packs it as NAME.rows.
fn with_packed(name: Str, text: Str, options: Str = "", scene: fn()) {
  with_tool(() => {
    write_file("{name}.csv", text)
    expect run_command("pack -q {options} {name}.csv {name}.rows") == CommandResult {}
    scene()
  })
}

fn printed_sales(lines: Str) -> CommandResult {
  CommandResult { stdout: "order,day,store,units,price\n{lines}\n" }
}

test "get prints rows by number" with scenarios {
  with_packed("sales", sales(), () => {
    expect run_command("get sales.rows 0") == printed_sales("0,2027-01-01,5,0,10.25")
    expect run_command("get sales.rows 7")
      == printed_sales("49007,2027-01-08,70000000001,5000000001,17.75")
    expect run_command("get sales.rows 8 -n 2")
      == printed_sales("64008,2027-01-09,-3,8,18.25\n81009,2027-01-10,5,9,")

    past_the_end = refusal("there's no row 40: the file has 40 rows, numbered from 0")
    expect run_command("get sales.rows 40") == past_the_end
    expect run_command("get sales.rows 39 -n 2") == past_the_end
  })
}

test "unpack and report give back what was packed" with scenarios {
  with_packed("sales", sales(), () => {
    expect run_command("unpack sales.rows") == CommandResult { stdout: sales() }
    expect run_command("unpack sales.rows -o again.csv") == CommandResult {}
    expect read_file("again.csv") == sales()
    expect run_command("unpack sales.rows -o sales.rows")
      == refusal("the output would replace the input")
    expect run_command("report sales.rows") == CommandResult { stdout: sales_report }
  })
}

test "a file with no rows, or odd names, reads back" with scenarios {
  with_tool(() => {
    text = each("a,b\n", "\"\"\n\n1\n", ",\"x,\"\"y\"\"\"\n1,\n")
    write_file("odd.csv", text)
    expect run_command("pack odd.csv odd.rows").exit_code == 0
    expect run_command("unpack odd.rows") == CommandResult { stdout: text }
  })
}

test "a file that isn't whole is refused" with scenarios {
  with_packed("sales", sales(), () => {
    expect run_command("get sales.csv 0") == refusal("can't use the file: it isn't a packed file")
    whole = read_file_bytes("sales.rows") else panic("it was packed")
    write_file("sales.rows", whole[..each(10, 100, whole.size - 1)])
    expect run_command("get sales.rows 0")
      == refusal("can't use the file: it's shorter than its header says")
  })
}

fn sections_of(bytes: [u8]) -> header.Sections {
  header.decode(bytes[..header.size_from_prefix(bytes, bytes.size)], bytes.size).sections()
}

test "a flipped bit in a row is refused" with scenarios {
  with_tool(() => {
    write_file("units.csv", "units\n1\n2\n3\n")
    expect run_command("pack units.csv units.rows").exit_code == 0
    var bytes = read_file_bytes("units.rows") else panic("it was packed")
    bytes[sections_of(bytes).rows_at + 1] ^= 0x10
    write_file("units.rows", bytes)
    expect run_command(each("unpack units.rows", "get units.rows 1"))
      == CommandResult { ..refusal("can't use rows 0 to 2: they're damaged"), stdout: "units\n" }
  })
}

test "set stores values that fit, that don't and that are missing" with scenarios {
  with_packed("sales", sales(), () => {
    expect run_command("set sales.rows 7 units=3 price=9.5 store= day=2030-01-01")
      == CommandResult {}
    expect run_command("get sales.rows 7") == printed_sales("49007,2030-01-01,,3,9.50")
    expect run_command("set sales.rows 0 units=255 order=-1") == CommandResult {}
    expect run_command("get sales.rows 0") == printed_sales("-1,2027-01-01,5,255,10.25")
    expect run_command("report sales.rows").stdout.contains("5 x 9, with 4 added by updates")
    expect run_command("report sales.rows").stdout.contains("total           903 bytes")
    expect read_file_bytes("sales.rows")?.size == 903
  })
}

// Eight rows, as they were packed before files had checksums.
fn old_file() -> List<u8> {
  head = [
    "4e4152524f5730316d00000000000000080000000000000060010000000000000200000000000000",
    "0474696c6c000000000000000000015200000000000000000100000000000000",
    "05756e6974730000000000000000000152000000000000000001000000000000006a39253b",
  ]

  hex = head.join("") + "00".repeat(115) + "01000207030e04150105020c03130403"
  codec.from_hex(hex) else panic("the text is hex")
}

test "a file that was packed before checksums works as it did" with scenarios {
  with_tool(() => {
    write_file("old.rows", old_file())
    expect run_command("get old.rows 2 -n 2")
      == CommandResult { stdout: "till,units\n3,14\n4,21\n" }
    expect run_command("set old.rows 3 units=250000 till=") == CommandResult {}
    expect run_command("unpack old.rows")
      == CommandResult { stdout: "till,units\n1,0\n2,7\n3,14\n,250000\n1,5\n2,12\n3,19\n4,3\n" }

    expect run_command("report old.rows").stdout == """
      field  offset  bytes  exceptions  stored as
      till        0      1           0  base 0, step 1
      units       1      1           0  base 0, step 1

      rows           16 bytes  8 x 2, with 0 of padding
      side table      9 bytes  1 x 9, with 1 added by updates
      code tables     0 bytes
      overhead      224 bytes
      total         249 bytes
      plain layout  352 bytes
      saved         103 bytes  29.3%

      """
  })
}

test "a file that was packed before fingerprints reads and updates" with scenarios {
  with_tool(() => {
    head = [
      "4e4152524f5730326e00000000000000110000000000000019020000000000000200000000000000",
      "0573746f7265000000000000000000015200000000000000000100000000000000",
      "056974656d73000000000000000000015200000000000000000100000000000000111e7807",
    ]

    rows = "010d02060307040d01120206030d0412010c0201030504120100020603030401010900"
    hex = head.join("") + "00".repeat(132) + "32576c15" + "00".repeat(18) + rows
    write_file("today.rows", codec.from_hex(hex) else panic("the text is hex"))
    expect run_command("set today.rows 5 items=250000 store=") == CommandResult {}
    lines = "1,13 2,6 3,7 4,13 1,18 ,250000 3,13 4,18 1,12 2,1 3,5 4,18 1,0 2,6 3,3 4,1 1,9 "
    expect run_command("unpack today.rows")
      == CommandResult { stdout: "store,items\n" + lines.replace(" ", "\n") }
  })
}

test "report gives the file's real size after a set that was cut short" with scenarios {
  with_packed("sales", sales(), () => {
    var bytes = read_file_bytes("sales.rows") else panic("it was packed")
    sections = sections_of(bytes)

    expect run_command("set sales.rows 0 units=256") == CommandResult {}
    updated = read_file_bytes("sales.rows") else panic("it was updated")

    // This is the slot for that command, before its entry was added.
    var slot = concat([
      u64(bytes.size).le_bytes(),
      [1],
      u64(sections.rows_at + 6).le_bytes(),
      [0xff],
      [9],
      u64(bytes.size).le_bytes(),
      [3],
      u64(256).le_bytes(),
      [4],
      u64(sections.seals_at).le_bytes(),
      updated[sections.seals_at..][..4],
    ])

    slot.grow_to(sections.slot.size - 4, 0)
    bytes[sections.slot.at..sections.slot.end()].copy_from(concat([
      crc.crc32(0, slot).le_bytes(),
      slot,
    ]))
    write_file("sales.rows", bytes)
    expect run_command("get sales.rows 0") == printed_sales("0,2027-01-01,5,256,10.25")
    expect run_command("report sales.rows").stdout.contains("total           {bytes.size} bytes")
  })
}

test "a set that's refused changes nothing" with scenarios {
  with_packed("sales", sales(), () => {
    before = read_file_bytes("sales.rows")
    for (arguments, message) in [
      ("40 units=1", "there's no row 40: the file has 40 rows, numbered from 0"),
      ("0 units=1 cost=1", "there's no field named \"cost\""),
      ("0 units=1 units=2", "units is given twice"),
      ("0 units=1 price", "expected FIELD=VALUE, but found \"price\""),
      (
        "0 units=1 price=1.005",
        "price: \"1.005\" has more decimal places than this field can keep",
      ),
    ] {
      expect run_command("set sales.rows {arguments}") == refusal(message)
    }

    expect read_file_bytes("sales.rows") == before
    expect run_command("set absent.rows 0 units=1").exit_code == 2
    expect read_file_bytes("absent.rows") is none
  })
}

test "set and report say when updates have outgrown the plain layout" with scenarios {
  with_tool(() => {
    write_file("one.csv", "a\n1\n")
    expect run_command("pack one.csv one.rows").exit_code == 0
    expect run_command("set one.rows 0 a=1000")
      == CommandResult { stderr: "narrow: {report.outgrown}\n" }
    expect run_command("report one.rows").stdout.ends_with(" -2 bytes  {report.outgrown}\n")
  })
}

test "whatever fails, set changes all of its fields or none" with scenarios {
  with_packed("sales", sales(), () => {
    check_all_or_nothing("set sales.rows 7 order=1 units=-1 store=6", reads: ["unpack sales.rows"])
  })
}

table Concurrent | arguments: Str {
  set_one        | "set sales.rows 7 order=-1 units=-1"
  set_same_row   | "set sales.rows 7 order=-2 store=-2"
  set_other_row  | "set sales.rows 8 order=-3 units=1"
  get            | "get sales.rows 7 -n 2"
  pack           | "pack sales.csv sales.rows"
}

test "two commands at once act as if one ran after the other" (
  first: Concurrent,
  second: Concurrent,
) with scenarios {
  with_packed("sales", sales(), () => {
    check_concurrent(first.arguments, second.arguments, reads: ["unpack sales.rows"])
  })
}

const waiting = "narrow: waiting for another command to finish with sales.rows\n"

test "a set that has waited a second for a reader says so" with scenarios {
  with_packed("sales", sales(), () => {
    setter = main_host().run_function(() => {
      _in_use = locks.open("sales.rows", :reading)
      started = start_command("set sales.rows 0 units=1")
      wait(2s)
      expect started.stderr() == waiting
      started
    })

    expect setter.wait_for_exit(5s) == 0
  })
}

test "every command that has waited a second says so once, and goes on waiting" with scenarios {
  with_packed("sales", sales(), () => {
    command = each(
      "get sales.rows 0",
      "set sales.rows 0 units=1",
      "unpack sales.rows",
      "unpack sales.rows -o again.csv",
      "report sales.rows",
      "pack sales.csv sales.rows",
    )

    // Whenever the file is replaced, as by `pack`, the command has to wait for the new one.
    (pause, replacements) = each((900ms, 0), (1100ms, 0), (15s, 0), (400ms, 3), (2s, 2))
    bytes = read_file_bytes("sales.rows") else panic("it was packed")
    expected = if pause * (replacements + 1) > 1s { waiting } else { "" }
    waiter = main_host().run_function(() => {
      var in_use = locks.open("sales.rows", :writing)
      started = start_command(command)
      wait(pause)
      for _ in 0..replacements {
        io.save("new.rows", bytes)
        next = locks.open("new.rows", :writing)
        io.rename("new.rows", "sales.rows")
        in_use = next
        wait(pause)
      }

      expect started.exit_code() is none and started.stderr() == expected
      in_use.close()
      started
    })

    expect waiter.wait_for_exit(5s) == 0 and waiter.stderr() == expected
  })
}

fn file_names() -> List<Text> { main_host().run_function(() => io.list_names(".")) }

test "a signal at any moment of a save ends it, with a whole output and no other file"
    with scenarios {
  with_packed("sales", sales(), () => {
    (command, new_output) = each(
      ("pack sales.csv out", read_file_bytes("sales.rows")),
      ("unpack sales.rows -o out", read_file_bytes("sales.csv")),
    )

    signal = each(unix.SignalKind.int, :term, :hup)
    scenarios.set_disk_fault(:slow(10ms))
    var moment = 5ms
    loop {
      write_file("out", "NARROW01 earlier")
      names = file_names()
      saver = start_command(command)
      wait(moment)
      if saver.exit_code() == 0 { break }
      saver.signal(signal)
      expect saver.wait_for_exit(100ms) == signal.exit_code() and saver.stderr() == ""
      expect file_names() == names
      expect read_file("out") == "NARROW01 earlier" or read_file_bytes("out") == new_output
      moment += 10ms
    }

    expect moment > 20ms
  })
}

const labels = [
  "\u{feff}store,barcode,sold,units,price,note",
  `CA_1,007,2027-01-07,3,19.9,"Tea, green"`,
  `"CA_1",7,2027-01-07 08:26:00,NA,19.99,"12"" pizza"`,
  `TX_2,7.0,2027-02-30,"",0.30000000000000004,Crème brûlée`,
  "ca_1, 7,,-0,129.99,9223372036854775808\r\n",
].join("\r\n")

const unpacked_labels = """
  store,barcode,sold,units,price,note
  CA_1,007,2027-01-07,3,19.9,"Tea, green"
  CA_1,7,2027-01-07 08:26:00,NA,19.99,"12"" pizza"
  TX_2,7.0,2027-02-30,,0.30000000000000004,Crème brûlée
  ca_1, 7,,-0,129.99,9223372036854775808

  """

test "with --text, every cell reads back as it was written" with scenarios {
  with_packed("labels", labels, "--text", () => {
    expect run_command("unpack labels.rows") == CommandResult { stdout: unpacked_labels }
    lines = unpacked_labels.lines()
    for row in 0..4 {
      expect run_command("get labels.rows {row}").stdout == "{lines[0]}\n{lines[row + 1]}\n"
    }
  })
}

test "with --text, the report has a line for text, which counts in both totals" with scenarios {
  with_packed("labels", labels, "--text", () => {
    expected = """
      field    offset  bytes  exceptions  stored as
      store         4      1           0  base 0, step 1, and 3 texts
      barcode       5      1           0  base 0, step 1, and 3 texts
      sold          6      1           0  base 2026-09-04, step 1 day, and 2 texts
      units         7      1           0  base 0, step 1, and 2 texts
      price         0      2           0  base 0.0, step 0.01, and 1 text
      note          2      2           0  base 0, step 1, and 4 texts

      rows             32 bytes  4 x 8, with 0 of padding
      side table        0 bytes  0 x 9
      code tables       0 bytes
      text            140 bytes
      overhead        843 bytes
      total         1,015 bytes
      plain layout  1,175 bytes
      saved           160 bytes  13.6%

      """

    expect run_command(
      each("plan --text labels.csv", "pack --text labels.csv labels.rows", "report labels.rows")
    ) == CommandResult { stdout: expected }
    expect read_file_bytes("labels.rows")?.size == 1015
  })
}

test "with --text, bad quoting is refused with its line" with scenarios {
  with_tool(() => {
    write_file("q.csv", "item,units\ntea,1\n\"green\ntea\",2\n")
    expect run_command("plan --text q.csv")
      == refusal("line 3: item: the quote isn't closed on its line")
    write_file("q.csv", "item,units\ntea,1\nrice,2\n12\" pizza,3\n")
    expect run_command("pack --text q.csv q.rows")
      == refusal("line 4: item: an unquoted cell contains a quote")
    expect read_file_bytes("q.rows") is none
  })
}

test "damaged text is refused, and rows that don't need it can be read" with scenarios {
  with_packed("labels", labels, "--text", () => {
    var bytes = read_file_bytes("labels.rows") else panic("it was packed")
    bytes[bytes.find_bytes("08:26") else panic("the text is stored")] ^= 1
    write_file("labels.rows", bytes)
    lines = unpacked_labels.lines()
    damaged = refusal("can't use row 1: its text in sold is damaged")
    expect run_command(each("get labels.rows 1", "unpack labels.rows"))
      == CommandResult { ..damaged, stdout: "{lines[0]}\n" }
    expect run_command("get labels.rows 0").stdout == "{lines[0]}\n{lines[1]}\n"
  })
}

test "in a file with text, set takes any value literally" with scenarios {
  with_packed("labels", labels, "--text", () => {
    expect run_command(
      `set labels.rows 1 store=WI_3 barcode= units=3.0 price=19.990 'note="size=L, red"'`
    ) == CommandResult {}

    expect run_command("get labels.rows 0 -n 3").stdout == """
      store,barcode,sold,units,price,note
      CA_1,007,2027-01-07,3,19.9,"Tea, green"
      WI_3,,2027-01-07 08:26:00,3.0,19.990,"\"\"size=L, red"\"\"
      TX_2,7.0,2027-02-30,,0.30000000000000004,Crème brûlée

      """

    // Those take five pieces and four entries, of 9 bytes each.
    report = run_command("report labels.rows").stdout
    expect report.contains("text            185 bytes  with 45 added by updates\n")
    expect report.contains("4 x 9, with 4 added by updates")
      and report.contains("overhead        843")
    expect report.contains("total         1,096 bytes")
      and read_file_bytes("labels.rows")?.size == 1096
  })
}

test "in a file with text, a set that's refused names the field and changes nothing"
    with scenarios {
  with_packed("labels", labels, "--text", () => {
    before = read_file_bytes("labels.rows")
    for (arguments, message) in [
      ("0 store=new note={"é".repeat(500)}x", "note: the value is longer than 1,000 bytes"),
      ("0 store=new 'note=a\nb'", "note: the value contains a CR or an LF"),
      ("0 store=new store=other", "store is given twice"),
      ("0 store=new cost=a=b", "there's no field named \"cost\""),
      ("0 store=new note", "expected FIELD=VALUE, but found \"note\""),
      ("4 store=new", "there's no row 4: the file has 4 rows, numbered from 0"),
    ] {
      expect run_command("set labels.rows {arguments}") == refusal(message)
    }

    expect read_file_bytes("labels.rows") == before
  })
}

test "the name that's set is the longest that's followed by an equals sign" with scenarios {
  with_tool(() => {
    write_file("n.csv", "a,a=b,a=b=c,\n{"1,1,1,1\n".repeat(9)}")
    expect run_command("pack --text n.csv n.rows").exit_code == 0
    expect run_command("set n.rows 0 a=b a=b=c a=b=c== ==") == CommandResult {}
    expect run_command("get n.rows 0").stdout == "a,a=b,a=b=c,\nb,c,=,=\n"
  })
}

test "whatever fails, set changes all of its texts or none" with scenarios {
  with_packed("labels", labels, "--text", () => {
    long = "x".repeat(1000)
    check_all_or_nothing("set labels.rows 1 store=TX_2 units=5 note={long} sold=new", reads: [
      "unpack labels.rows",
    ])
  })
}

table WithText  | arguments: Str {
  set_one       | "set labels.rows 1 store=one note=same"
  set_same_row  | "set labels.rows 1 store=two units=same"
  set_other_row | "set labels.rows 2 store=three note=same"
  get           | "get labels.rows 1 -n 2"
  pack          | "pack --text labels.csv labels.rows"
}

test "two commands at once on a file with text act as if one ran after the other" (
  first: WithText,
  second: WithText,
) with scenarios {
  with_packed("labels", labels, "--text", () => {
    check_concurrent(first.arguments, second.arguments, reads: ["unpack labels.rows"])
  })
}

const gaps = "day,units,price\n2027-01-07,,19.9\n,0,\n,,\n2027-01-09,-2,4.25\n"

test "unpack prints or saves the word in every kind of field, and doesn't remember it"
    with scenarios {
  with_packed("m", gaps, () => {
    before = read_file_bytes("m.rows")
    option = each("--missing=-999", "--missing -999")
    expected =
      "day,units,price\n2027-01-07,-999,19.90\n-999,0,-999\n-999,-999,-999\n2027-01-09,-2,4.25\n"
    expect run_command("unpack m.rows {option}") == CommandResult { stdout: expected }
    expect run_command("unpack m.rows {option} -o out.csv") == CommandResult {}
    expect read_file("out.csv") == expected
    expect read_file_bytes("m.rows") == before
  })
}

test "get prints the word, even for a value that set made missing" with scenarios {
  with_packed("m", gaps, each("", "--text"), () => {
    expect run_command("set m.rows 3 units=") == CommandResult {}
    expect run_command("get m.rows 2 -n 2 --missing NA")
      == CommandResult { stdout: "day,units,price\nNA,NA,NA\n2027-01-09,NA,4.25\n" }
  })
}

test "an empty word is the same as no --missing" with scenarios {
  with_packed("m", gaps, () => {
    option = each("", "--missing ''", "--missing=")
    expect run_command("get m.rows 1 {option}")
      == CommandResult { stdout: "day,units,price\n,0,\n" }
  })
}

test "--missing leaves the commas inside a text alone" with scenarios {
  with_packed("m", "store,note,units\nCA_1,\"Tea,, green\",\n\"\",007,3\n", "--text", () => {
    expect run_command(`unpack m.rows --missing '\N'`)
      == CommandResult { stdout: "store,note,units\nCA_1,\"Tea,, green\",\\N\n\\N,007,3\n" }
  })
}

test "any word fills the blank lines of one field as it was typed, but not its blank name"
    with scenarios {
  with_packed("m", "\"\"\n\n1\n\n", each("", "--text"), () => {
    for word in ["NA", " ", "-", "--", "-inf", "--help", "=a=", "é".repeat(16)] {
      for option in ["--missing '{word}'", "'--missing={word}'"] {
        expect run_command("unpack {option} m.rows")
          == CommandResult { stdout: "\"\"\n{word}\n1\n{word}\n" }
      }
    }
  })
}

test "a value that would be printed just like the word is printed in quotes" with scenarios {
  with_packed("m", gaps, () => {
    for (word, line) in [
      ("2027-01-07", `"2027-01-07",2027-01-07,19.90`),
      ("19.90", `2027-01-07,19.90,"19.90"`),
      ("19.9", "2027-01-07,19.9,19.90"),
      ("9.90", "2027-01-07,9.90,19.90"),
    ] {
      expect run_command("get m.rows 0 --missing {word}")
        == CommandResult { stdout: "day,units,price\n{line}\n" }
    }
  })
}

test "a value that equals the word but is spelled otherwise is printed bare" with scenarios {
  with_packed("m", "units,price\n-999,-999\n,0.25\n", () => {
    expect run_command("unpack m.rows --missing=-999")
      == CommandResult { stdout: "units,price\n\"-999\",-999.00\n-999,0.25\n" }
  })
}

test "a text that's the word is printed in quotes, whether it was packed or set" with scenarios {
  with_packed("m", "a,b,c,d\nNA,,na,1\n", "--text", () => {
    expect run_command("set m.rows 0 d=NA").exit_code == 0
    expect run_command("unpack m.rows --missing NA")
      == CommandResult { stdout: "a,b,c,d\n\"NA\",NA,na,\"NA\"\n" }
  })
}

test "--missing works on a file that was packed before checksums" with scenarios {
  with_tool(() => {
    write_file("old.rows", old_file())
    expect run_command("set old.rows 3 till=") == CommandResult {}
    expect run_command("get old.rows 3 --missing NA")
      == CommandResult { stdout: "till,units\nNA,21\n" }
  })
}

test "a wrong word is a wrong option, and nothing is printed or saved" with scenarios {
  with_packed("m", gaps, () => {
    rule = "UTF-8 of up to 32 bytes, without a comma, a double quote, CR or LF"
    names = file_names()
    command = each("get m.rows 0", "unpack m.rows", "unpack m.rows -o out.csv")
    for word in ["N,A", "\"NA\"", "N\rA", "NA\n", "x".repeat(33)] {
      expect run_command("{command} --missing '{word}'")
        == CommandResult { exit_code: 2, stderr: "narrow: --missing has to be {rule}\n" }
    }

    expect file_names() == names
  })
}

test "only get and unpack take --missing, and their help has it" with scenarios {
  with_packed("m", gaps, () => {
    for command in ["plan m.csv", "pack m.csv m.rows", "set m.rows 0 units=", "report m.rows"] {
      refused = run_command("{command} --missing NA")
      expect refused.exit_code == 2 and refused.stdout == ""
      expect refused.stderr.contains("unknown option --missing")
    }

    for command in ["get", "unpack"] {
      expect run_command("{command} --help").stdout.contains("--missing WORD")
    }
  })
}

// Returns the packed file for a month of sales. Each month's has the same size and layout.
fn packed_month(month: Int, options: Str) -> List<u8> {
  lines = List.filled_by(100, row => {
    "2027-0{month}-{(1 + row % (26 + month)).zero_pad(2)},{row % (5 + month)}\n"
  })

  write_file("month.csv", "day,units\n" + lines.join(""))
  expect run_command("pack -q {options} month.csv month.rows") == CommandResult {}
  read_file_bytes("month.rows") else panic("it was packed")
}

test "January's header before February's rows is refused as damage" with scenarios {
  with_tool(() => {
    options = each("", "--text")
    (january, february) = (packed_month(1, options), packed_month(2, options))
    join = sections_of(january).slot.at
    mixed = concat([january[..join], february[join..]])
    write_file("mix.rows", mixed)
    damaged = refusal("can't use rows 0 to 99: they're damaged")
    expect run_command(each("get mix.rows 90", "unpack mix.rows"))
      == CommandResult { ..damaged, stdout: "day,units\n" }
    expect run_command("set mix.rows 90 units=1") == damaged
    expect read_file_bytes("mix.rows") == mixed
  })
}

fn kept(name: Str) -> CommandResult { refusal("won't replace {name}: it isn't a packed file") }

test "pack won't replace another CSV, but does an empty or a damaged file" with scenarios {
  with_tool(() => {
    january = "day,units\n2027-01-07,3\n2027-01-08,\n"
    february = "day,units\n2027-02-07,5\n"
    write_file("jan.csv", january)
    write_file("feb.csv", february)
    expect run_command("pack feb.csv jan.csv") == kept("jan.csv")

    write_file("empty.rows", "")
    expect run_command("pack -q jan.csv empty.rows") == CommandResult {}
    expect run_command("unpack empty.rows") == CommandResult { stdout: january }

    write_file("ids.csv", "NARROW_ID,units\n1,2\n")
    expect run_command("pack --text -q feb.csv ids.csv") == kept("ids.csv")

    write_file("cut.rows", "NARROW02 and no more")
    expect run_command("pack --text -q feb.csv cut.rows") == CommandResult {}
    expect run_command("unpack cut.rows") == CommandResult { stdout: february }
  })
}

// Contents that are more or less like the start of a packed file.
type Start = mark(digit: u8) | part_of_mark(size: u8) | misspelled(at: u8, byte: u8) | other

fn Start.bytes(self) -> List<u8> {
  var bytes = copy "NARROW01".bytes
  match self {
    :mark(digit) => bytes[7] = '0' + digit % 10
    :part_of_mark(size) => bytes.truncate(Int(size) % 8)
    :misspelled(at, byte) => bytes[Int(at) % 8] = byte
    :other => bytes.clear()
  }

  bytes
}

test "pack replaces just a file that's empty or begins with a mark" (
  start: Start,
  rest: List<u8>,
  keeps_text: Bool,
) with scenarios {
  with_tool(() => {
    contents = concat([start.bytes(), rest])
    write_file("out", contents)
    names = file_names()
    outcome = run_command("pack -q {if keeps_text { "--text" } else { "" }} sales.csv out")
    if contents.is_empty() or "12345".chars.any(digit => contents.starts_with("NARROW0{digit}")) {
      expect outcome == CommandResult {} and run_command("unpack out").stdout == sales()
    } else {
      expect outcome == kept("out") and read_file_bytes("out") == contents
    }

    expect file_names() == names
  })
}

test "pack won't replace other data that takes the name while it's saving" with scenarios {
  with_tool(() => {
    if each(false, true) { write_file("out", "NARROW01") }
    scenarios.set_disk_fault(:slow(10ms))
    packer = start_command("pack -q sales.csv out")
    while not main_host().edit_disk(disk => disk.files.any((name, _) => name.contains(".out."))) {
      wait(5ms)
    }

    write_file("out", sales())
    expect packer.wait_for_exit(5s) == 1 and packer.stderr() == kept("out").stderr
    expect read_file("out") == sales()
      and file_names().filter(name => name.contains("out")) == ["out"]
  })
}

const odd_name =
  "day,units,price,a=b\n2027-01-07,-999,-999,1\n2027-01-08,,0.25,2\n2027-01-09,5,,3\n"

test "the report gives a base below zero, and a step with decimal places" with scenarios {
  with_tool(() => {
    write_file("m.csv", odd_name)
    expect run_command("pack m.csv m.rows") == CommandResult {
      stdout: """
        field  offset  bytes  exceptions  stored as
        day         0      1           0  base 2026-09-04, step 1 day
        units       1      1           0  base -127503, step 1004
        price       2      1           0  base -126904.50, step 999.25
        a=b         3      1           0  base 0, step 1

        rows           12 bytes  3 x 4, with 0 of padding
        side table      0 bytes  0 x 9
        code tables     0 bytes
        overhead      431 bytes
        total         443 bytes
        plain layout  527 bytes
        saved          84 bytes  15.9%

        """,
    }
  })
}

test "without --text, the name that's set ends at the last equals sign" with scenarios {
  with_packed("m", odd_name, () => {
    expect run_command("set m.rows 2 a=b=9 units=") == CommandResult {}
    expect run_command("unpack m.rows --missing=-999") == CommandResult {
      stdout: """
        day,units,price,a=b
        2027-01-07,"-999",-999.00,1
        2027-01-08,-999,0.25,2
        2027-01-09,-999,-999,9

        """,
    }

    expect run_command("set m.rows 0 z=x=5") == refusal("there's no field named \"z=x\"")
  })
}

test "get prints nothing if the rows run past the end, and names the first that isn't there"
    with scenarios {
  with_packed("m", odd_name, () => {
    expect run_command("get m.rows 2 -n 2")
      == refusal("there's no row 3: the file has 3 rows, numbered from 0")
  })
}

const stores = "store,units\nCA_1,3\nTX_2,NA\nCA_1,\n"

test "the report gives a base and step even for a field of labels" with scenarios {
  with_packed("m", odd_name, () => {
    write_file("stores.csv", stores)
    expect run_command("pack --text stores.csv m.rows") == CommandResult {
      stdout: """
        field  offset  bytes  exceptions  stored as
        store       0      1           0  base 0, step 1, and 2 texts
        units       1      1           0  base 0, step 1, and 1 text

        rows            6 bytes  3 x 2, with 0 of padding
        side table      0 bytes  0 x 9
        code tables     0 bytes
        text           13 bytes
        overhead      355 bytes
        total         374 bytes
        plain layout  416 bytes
        saved          42 bytes  10.1%

        """,
    }
  })
}

test "with --text, a name that no field has ends at the first equals sign" with scenarios {
  with_packed("m", stores, "--text", () => {
    expect run_command("set m.rows 0 z=x=5") == refusal("there's no field named \"z\"")
  })
}

test "unpack won't replace a file with text by its own rows" with scenarios {
  with_packed("m", stores, "--text", () => {
    before = read_file_bytes("m.rows")
    expect run_command("unpack m.rows -o m.rows") == refusal("the output would replace the input")
    expect read_file_bytes("m.rows") == before
  })
}
