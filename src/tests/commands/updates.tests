// What `set` takes and refuses, and that it's all or nothing.
import crc
import server/scenarios {
  CommandResult, check_all_or_nothing, read_file_bytes, run_command, write_file,
}
import /src/report
import ./helpers {
  labels, odd_name, printed_sales, refusal, sales, sections_of, stores, with_packed, with_tool,
}

test "set stores values that fit, that don't and that are missing" with scenarios {
  with_packed("sales", sales(), () => {
    expect run_command("set sales.rows 7 units=3 price=9.5 store= day=2030-01-01")
      == CommandResult {}
    expect run_command("get sales.rows 7") == printed_sales("49007,2030-01-01,,3,9.50")
    expect run_command("set sales.rows 0 units=255 order=-1") == CommandResult {}
    expect run_command("get sales.rows 0") == printed_sales("-1,2027-01-01,5,255,10.25")
    expect run_command("report sales.rows").stdout.contains("5 x 9, with 4 added by updates")
    expect run_command("report sales.rows").stdout.contains("total           903 bytes")
    expect read_file_bytes("sales.rows")?.size == 903
  })
}

test "in a file with text, set takes any value literally" with scenarios {
  with_packed("labels", labels, "--text", () => {
    expect run_command(
      `set labels.rows 1 store=WI_3 barcode= units=3.0 price=19.990 'note="size=L, red"'`
    ) == CommandResult {}

    expect run_command("get labels.rows 0 -n 3").stdout == """
      store,barcode,sold,units,price,note
      CA_1,007,2027-01-07,3,19.9,"Tea, green"
      WI_3,,2027-01-07 08:26:00,3.0,19.990,"\"\"size=L, red"\"\"
      TX_2,7.0,2027-02-30,,0.30000000000000004,Crème brûlée

      """

    // Those take five pieces and four entries, of 9 bytes each.
    report = run_command("report labels.rows").stdout
    expect report.contains("text            185 bytes  with 45 added by updates\n")
    expect report.contains("4 x 9, with 4 added by updates")
      and report.contains("overhead        843")
    expect report.contains("total         1,096 bytes")
      and read_file_bytes("labels.rows")?.size == 1096
  })
}

test "without --text, the name that's set ends at the last equals sign" with scenarios {
  with_packed("m", odd_name, () => {
    expect run_command("set m.rows 2 a=b=9 units=") == CommandResult {}
    expect run_command("unpack m.rows --missing=-999") == CommandResult {
      stdout: """
        day,units,price,a=b
        2027-01-07,"-999",-999.00,1
        2027-01-08,-999,0.25,2
        2027-01-09,-999,-999,9

        """,
    }

    expect run_command("set m.rows 0 z=x=5") == refusal("there's no field named \"z=x\"")
  })
}

test "the name that's set is the longest that's followed by an equals sign" with scenarios {
  with_tool(() => {
    write_file("n.csv", "a,a=b,a=b=c,\n{"1,1,1,1\n".repeat(9)}")
    expect run_command("pack --text n.csv n.rows").exit_code == 0
    expect run_command("set n.rows 0 a=b a=b=c a=b=c== ==") == CommandResult {}
    expect run_command("get n.rows 0").stdout == "a,a=b,a=b=c,\nb,c,=,=\n"
  })
}

test "with --text, a name that no field has ends at the first equals sign" with scenarios {
  with_packed("m", stores, "--text", () => {
    expect run_command("set m.rows 0 z=x=5") == refusal("there's no field named \"z\"")
  })
}

test "a set that's refused changes nothing" with scenarios {
  with_packed("sales", sales(), () => {
    before = read_file_bytes("sales.rows")
    for (arguments, message) in [
      ("40 units=1", "there's no row 40: the file has 40 rows, numbered from 0"),
      ("0 units=1 cost=1", "there's no field named \"cost\""),
      ("0 units=1 units=2", "units is given twice"),
      ("0 units=1 price", "expected FIELD=VALUE, but found \"price\""),
      (
        "0 units=1 price=1.005",
        "price: \"1.005\" has more decimal places than this field can keep",
      ),
    ] {
      expect run_command("set sales.rows {arguments}") == refusal(message)
    }

    expect read_file_bytes("sales.rows") == before
    expect run_command("set absent.rows 0 units=1").exit_code == 2
    expect read_file_bytes("absent.rows") is none
  })
}

test "in a file with text, a set that's refused names the field and changes nothing"
    with scenarios {
  with_packed("labels", labels, "--text", () => {
    before = read_file_bytes("labels.rows")
    for (arguments, message) in [
      ("0 store=new note={"é".repeat(500)}x", "note: the value is longer than 1,000 bytes"),
      ("0 store=new 'note=a\nb'", "note: the value contains a CR or an LF"),
      ("0 store=new store=other", "store is given twice"),
      ("0 store=new cost=a=b", "there's no field named \"cost\""),
      ("0 store=new note", "expected FIELD=VALUE, but found \"note\""),
      ("4 store=new", "there's no row 4: the file has 4 rows, numbered from 0"),
    ] {
      expect run_command("set labels.rows {arguments}") == refusal(message)
    }

    expect read_file_bytes("labels.rows") == before
  })
}

test "set and report say when updates have outgrown the plain layout" with scenarios {
  with_tool(() => {
    write_file("one.csv", "a\n1\n")
    expect run_command("pack one.csv one.rows").exit_code == 0
    expect run_command("set one.rows 0 a=1000")
      == CommandResult { stderr: "narrow: {report.outgrown}\n" }
    expect run_command("report one.rows").stdout.ends_with(" -2 bytes  {report.outgrown}\n")
  })
}

test "whatever fails, set changes all of its fields or none" with scenarios {
  with_packed("sales", sales(), () => {
    check_all_or_nothing("set sales.rows 7 order=1 units=-1 store=6", reads: ["unpack sales.rows"])
  })
}

test "whatever fails, set changes all of its texts or none" with scenarios {
  with_packed("labels", labels, "--text", () => {
    long = "x".repeat(1000)
    check_all_or_nothing("set labels.rows 1 store=TX_2 units=5 note={long} sold=new", reads: [
      "unpack labels.rows",
    ])
  })
}

test "report gives the file's real size after a set that was cut short" with scenarios {
  with_packed("sales", sales(), () => {
    var bytes = read_file_bytes("sales.rows") else panic("it was packed")
    sections = sections_of(bytes)

    expect run_command("set sales.rows 0 units=256") == CommandResult {}
    updated = read_file_bytes("sales.rows") else panic("it was updated")

    // This is the slot for that command, before its entry was added.
    var slot = concat([
      u64(bytes.size).le_bytes(),
      [1],
      u64(sections.rows_at + 6).le_bytes(),
      [0xff],
      [9],
      u64(bytes.size).le_bytes(),
      [3],
      u64(256).le_bytes(),
      [4],
      u64(sections.seals_at).le_bytes(),
      updated[sections.seals_at..][..4],
    ])

    slot.grow_to(sections.slot.size - 4, 0)
    bytes[sections.slot.at..sections.slot.end()].copy_from(concat([
      crc.crc32(0, slot).le_bytes(),
      slot,
    ]))
    write_file("sales.rows", bytes)
    expect run_command("get sales.rows 0") == printed_sales("0,2027-01-01,5,256,10.25")
    expect run_command("report sales.rows").stdout.contains("total           {bytes.size} bytes")
  })
}
