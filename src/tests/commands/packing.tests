// What `plan` and `pack` report, and what input they refuse.
import server/scenarios { CommandResult, read_file_bytes, run_command, write_file }
import ./helpers { labels, odd_name, refusal, sales, sales_report, stores, with_packed, with_tool }

test "plan reports the layout and the savings" with scenarios {
  with_tool(() => {
    expect run_command("plan sales.csv") == CommandResult { stdout: sales_report }
  })
}

test "plan says when the plain layout is kept" with scenarios {
  with_tool(() => {
    write_file("wide.csv", "id\n" + List.filled_by(50, row => "{row.pow(11)}\n").join(""))
    expect run_command("plan wide.csv").stdout.ends_with(" 0 bytes  the plain layout is kept\n")
  })
}

test "pack writes a file of the size that it reports" with scenarios {
  with_tool(() => {
    expect run_command("pack sales.csv sales.rows") == CommandResult { stdout: sales_report }
    expect read_file_bytes("sales.rows")?.size == 867
  })
}

test "pack -q writes the same file, and prints nothing" with scenarios {
  with_tool(() => {
    expect run_command("pack sales.csv sales.rows").exit_code == 0
    expect run_command("pack -q sales.csv quiet.rows") == CommandResult {}
    expect read_file_bytes("quiet.rows") == read_file_bytes("sales.rows")
  })
}

test "the report gives a base below zero, and a step with decimal places" with scenarios {
  with_tool(() => {
    write_file("m.csv", odd_name)
    expect run_command("pack m.csv m.rows") == CommandResult {
      stdout: """
        field  offset  bytes  exceptions  stored as
        day         0      1           0  base 2026-09-04, step 1 day
        units       1      1           0  base -127503, step 1004
        price       2      1           0  base -126904.50, step 999.25
        a=b         3      1           0  base 0, step 1

        rows           12 bytes  3 x 4, with 0 of padding
        side table      0 bytes  0 x 9
        code tables     0 bytes
        overhead      431 bytes
        total         443 bytes
        plain layout  527 bytes
        saved          84 bytes  15.9%

        """,
    }
  })
}

test "with --text, the report has a line for text, which counts in both totals" with scenarios {
  with_packed("labels", labels, "--text", () => {
    expected = """
      field    offset  bytes  exceptions  stored as
      store         4      1           0  base 0, step 1, and 3 texts
      barcode       5      1           0  base 0, step 1, and 3 texts
      sold          6      1           0  base 2026-09-04, step 1 day, and 2 texts
      units         7      1           0  base 0, step 1, and 2 texts
      price         0      2           0  base 0.0, step 0.01, and 1 text
      note          2      2           0  base 0, step 1, and 4 texts

      rows             32 bytes  4 x 8, with 0 of padding
      side table        0 bytes  0 x 9
      code tables       0 bytes
      text            140 bytes
      overhead        843 bytes
      total         1,015 bytes
      plain layout  1,175 bytes
      saved           160 bytes  13.6%

      """

    expect run_command(
      each("plan --text labels.csv", "pack --text labels.csv labels.rows", "report labels.rows")
    ) == CommandResult { stdout: expected }
    expect read_file_bytes("labels.rows")?.size == 1015
  })
}

test "the report gives a base and step even for a field of labels" with scenarios {
  with_packed("m", odd_name, () => {
    write_file("stores.csv", stores)
    expect run_command("pack --text stores.csv m.rows") == CommandResult {
      stdout: """
        field  offset  bytes  exceptions  stored as
        store       0      1           0  base 0, step 1, and 2 texts
        units       1      1           0  base 0, step 1, and 1 text

        rows            6 bytes  3 x 2, with 0 of padding
        side table      0 bytes  0 x 9
        code tables     0 bytes
        text           13 bytes
        overhead      355 bytes
        total         374 bytes
        plain layout  416 bytes
        saved          42 bytes  10.1%

        """,
    }
  })
}

test "bad input is refused with its line" with scenarios {
  with_tool(() => {
    write_file("bad.csv", "a,b\n1,2\n3\n")
    expect run_command("plan bad.csv") == refusal("line 3: expected 2 cells, but found 1")
    expect run_command("plan x")
      == CommandResult { exit_code: 2, stderr: "narrow: x: no such file or folder\n" }
  })
}

const try_text = ". To keep cells as they're written, use --text"

test "a label is refused, with the suggestion of --text" with scenarios {
  with_tool(() => {
    write_file("l.csv", "store,units\nCA_1,3\n")
    expect run_command(each("plan l.csv", "pack l.csv l.rows"))
      == refusal("line 2: store: \"CA_1\" isn't a number or a date{try_text}")
  })
}

test "a cell that's too large for another's decimal places is refused along with it"
    with scenarios {
  with_tool(() => {
    reason =
      "price: \"129.99\" doesn't fit in 64 bits at the 17 decimal places of \"0.30000000000000004\""
    command = each("plan p.csv", "pack p.csv p.rows")
    write_file("p.csv", "price\n0.30000000000000004\n19.99\n129.99\n")
    expect run_command(command) == refusal("line 4: {reason} on line 2{try_text}")
    write_file(
      "p.csv",
      "rate,price\n0.000000000000000001,129.99\n0.5,19.99\n0.25,0.30000000000000004\n",
    )
    expect run_command(command) == refusal("line 2: {reason} on line 4{try_text}")
  })
}

test "with --text, bad quoting is refused with its line" with scenarios {
  with_tool(() => {
    write_file("q.csv", "item,units\ntea,1\n\"green\ntea\",2\n")
    expect run_command("plan --text q.csv")
      == refusal("line 3: item: the quote isn't closed on its line")
    write_file("q.csv", "item,units\ntea,1\nrice,2\n12\" pizza,3\n")
    expect run_command("pack --text q.csv q.rows")
      == refusal("line 4: item: an unquoted cell contains a quote")
    expect read_file_bytes("q.rows") is none
  })
}
