// `get`, `unpack` and `report` give back what was packed.
import server/scenarios { CommandResult, read_file, run_command, write_file }
import ./helpers {
  labels, odd_name, printed_sales, refusal, sales, sales_report, unpacked_labels, with_packed,
  with_tool,
}

test "get prints rows by number" with scenarios {
  with_packed("sales", sales(), () => {
    expect run_command("get sales.rows 0") == printed_sales("0,2027-01-01,5,0,10.25")
    expect run_command("get sales.rows 7")
      == printed_sales("49007,2027-01-08,70000000001,5000000001,17.75")
    expect run_command("get sales.rows 8 -n 2")
      == printed_sales("64008,2027-01-09,-3,8,18.25\n81009,2027-01-10,5,9,")

    past_the_end = refusal("there's no row 40: the file has 40 rows, numbered from 0")
    expect run_command("get sales.rows 40") == past_the_end
    expect run_command("get sales.rows 39 -n 2") == past_the_end
  })
}

test "get prints nothing if the rows run past the end, and names the first that isn't there"
    with scenarios {
  with_packed("m", odd_name, () => {
    expect run_command("get m.rows 2 -n 2")
      == refusal("there's no row 3: the file has 3 rows, numbered from 0")
  })
}

test "unpack and report give back what was packed" with scenarios {
  with_packed("sales", sales(), () => {
    expect run_command("unpack sales.rows") == CommandResult { stdout: sales() }
    expect run_command("unpack sales.rows -o again.csv") == CommandResult {}
    expect read_file("again.csv") == sales()
    expect run_command("unpack sales.rows -o sales.rows")
      == refusal("the output would replace the input")
    expect run_command("report sales.rows") == CommandResult { stdout: sales_report }
  })
}

test "a file with no rows, or odd names, reads back" with scenarios {
  with_tool(() => {
    text = each("a,b\n", "\"\"\n\n1\n", ",\"x,\"\"y\"\"\"\n1,\n")
    write_file("odd.csv", text)
    expect run_command("pack odd.csv odd.rows").exit_code == 0
    expect run_command("unpack odd.rows") == CommandResult { stdout: text }
  })
}

test "with --text, every cell reads back as it was written" with scenarios {
  with_packed("labels", labels, "--text", () => {
    expect run_command("unpack labels.rows") == CommandResult { stdout: unpacked_labels }
    lines = unpacked_labels.lines()
    for row in 0..4 {
      expect run_command("get labels.rows {row}").stdout == "{lines[0]}\n{lines[row + 1]}\n"
    }
  })
}
