// Files that earlier versions packed.
import codec
import server/scenarios { CommandResult, run_command, write_file }
import ./helpers { with_tool }

// Eight rows, as they were packed before files had checksums.
fn old_file() -> List<u8> {
  head = [
    "4e4152524f5730316d00000000000000080000000000000060010000000000000200000000000000",
    "0474696c6c000000000000000000015200000000000000000100000000000000",
    "05756e6974730000000000000000000152000000000000000001000000000000006a39253b",
  ]

  hex = head.join("") + "00".repeat(115) + "01000207030e04150105020c03130403"
  codec.from_hex(hex) else panic("the text is hex")
}

test "a file that was packed before checksums works as it did" with scenarios {
  with_tool(() => {
    write_file("old.rows", old_file())
    expect run_command("get old.rows 2 -n 2")
      == CommandResult { stdout: "till,units\n3,14\n4,21\n" }
    expect run_command("set old.rows 3 units=250000 till=") == CommandResult {}
    expect run_command("unpack old.rows")
      == CommandResult { stdout: "till,units\n1,0\n2,7\n3,14\n,250000\n1,5\n2,12\n3,19\n4,3\n" }

    expect run_command("report old.rows").stdout == """
      field  offset  bytes  exceptions  stored as
      till        0      1           0  base 0, step 1
      units       1      1           0  base 0, step 1

      rows           16 bytes  8 x 2, with 0 of padding
      side table      9 bytes  1 x 9, with 1 added by updates
      code tables     0 bytes
      overhead      224 bytes
      total         249 bytes
      plain layout  352 bytes
      saved         103 bytes  29.3%

      """
  })
}

test "--missing works on a file that was packed before checksums" with scenarios {
  with_tool(() => {
    write_file("old.rows", old_file())
    expect run_command("set old.rows 3 till=") == CommandResult {}
    expect run_command("get old.rows 3 --missing NA")
      == CommandResult { stdout: "till,units\nNA,21\n" }
  })
}

test "a file that was packed before fingerprints reads and updates" with scenarios {
  with_tool(() => {
    head = [
      "4e4152524f5730326e00000000000000110000000000000019020000000000000200000000000000",
      "0573746f7265000000000000000000015200000000000000000100000000000000",
      "056974656d73000000000000000000015200000000000000000100000000000000111e7807",
    ]

    rows = "010d02060307040d01120206030d0412010c0201030504120100020603030401010900"
    hex = head.join("") + "00".repeat(132) + "32576c15" + "00".repeat(18) + rows
    write_file("today.rows", codec.from_hex(hex) else panic("the text is hex"))
    expect run_command("set today.rows 5 items=250000 store=") == CommandResult {}
    lines = "1,13 2,6 3,7 4,13 1,18 ,250000 3,13 4,18 1,12 2,1 3,5 4,18 1,0 2,6 3,3 4,1 1,9 "
    expect run_command("unpack today.rows")
      == CommandResult { stdout: "store,items\n" + lines.replace(" ", "\n") }
  })
}
