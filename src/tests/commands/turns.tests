// Several commands use one file at the same time.
import io
import server/scenarios { check_concurrent, main_host, read_file_bytes, start_command, wait }
import /src/locks
import ./helpers { labels, sales, with_packed }

table Concurrent | arguments: Str {
  set_one        | "set sales.rows 7 order=-1 units=-1"
  set_same_row   | "set sales.rows 7 order=-2 store=-2"
  set_other_row  | "set sales.rows 8 order=-3 units=1"
  get            | "get sales.rows 7 -n 2"
  pack           | "pack sales.csv sales.rows"
}

test "two commands at once act as if one ran after the other" (
  first: Concurrent,
  second: Concurrent,
) with scenarios {
  with_packed("sales", sales(), () => {
    check_concurrent(first.arguments, second.arguments, reads: ["unpack sales.rows"])
  })
}

table WithText  | arguments: Str {
  set_one       | "set labels.rows 1 store=one note=same"
  set_same_row  | "set labels.rows 1 store=two units=same"
  set_other_row | "set labels.rows 2 store=three note=same"
  get           | "get labels.rows 1 -n 2"
  pack          | "pack --text labels.csv labels.rows"
}

test "two commands at once on a file with text act as if one ran after the other" (
  first: WithText,
  second: WithText,
) with scenarios {
  with_packed("labels", labels, "--text", () => {
    check_concurrent(first.arguments, second.arguments, reads: ["unpack labels.rows"])
  })
}

const waiting = "narrow: waiting for another command to finish with sales.rows\n"

test "a set that has waited a second for a reader says so" with scenarios {
  with_packed("sales", sales(), () => {
    setter = main_host().run_function(() => {
      _in_use = locks.open("sales.rows", :reading)
      started = start_command("set sales.rows 0 units=1")
      wait(2s)
      expect started.stderr() == waiting
      started
    })

    expect setter.wait_for_exit(5s) == 0
  })
}

test "every command that has waited a second says so once, and goes on waiting" with scenarios {
  with_packed("sales", sales(), () => {
    command = each(
      "get sales.rows 0",
      "set sales.rows 0 units=1",
      "unpack sales.rows",
      "unpack sales.rows -o again.csv",
      "report sales.rows",
      "pack sales.csv sales.rows",
    )

    // Whenever the file is replaced, as by `pack`, the command has to wait for the new one.
    (pause, replacements) = each((900ms, 0), (1100ms, 0), (15s, 0), (400ms, 3), (2s, 2))
    bytes = read_file_bytes("sales.rows") else panic("it was packed")
    expected = if pause * (replacements + 1) > 1s { waiting } else { "" }
    waiter = main_host().run_function(() => {
      var in_use = locks.open("sales.rows", :writing)
      started = start_command(command)
      wait(pause)
      for _ in 0..replacements {
        io.save("new.rows", bytes)
        next = locks.open("new.rows", :writing)
        io.rename("new.rows", "sales.rows")
        in_use = next
        wait(pause)
      }

      expect started.exit_code() is none and started.stderr() == expected
      in_use.close()
      started
    })

    expect waiter.wait_for_exit(5s) == 0 and waiter.stderr() == expected
  })
}
