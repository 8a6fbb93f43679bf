// `--missing` in `get` and `unpack`.
import server/scenarios { CommandResult, read_file, read_file_bytes, run_command }
import ./helpers { file_names, with_packed }

const gaps = "day,units,price\n2027-01-07,,19.9\n,0,\n,,\n2027-01-09,-2,4.25\n"

test "unpack prints or saves the word in every kind of field, and doesn't remember it"
    with scenarios {
  with_packed("m", gaps, () => {
    before = read_file_bytes("m.rows")
    option = each("--missing=-999", "--missing -999")
    expected =
      "day,units,price\n2027-01-07,-999,19.90\n-999,0,-999\n-999,-999,-999\n2027-01-09,-2,4.25\n"
    expect run_command("unpack m.rows {option}") == CommandResult { stdout: expected }
    expect run_command("unpack m.rows {option} -o out.csv") == CommandResult {}
    expect read_file("out.csv") == expected
    expect read_file_bytes("m.rows") == before
  })
}

test "get prints the word, even for a value that set made missing" with scenarios {
  with_packed("m", gaps, each("", "--text"), () => {
    expect run_command("set m.rows 3 units=") == CommandResult {}
    expect run_command("get m.rows 2 -n 2 --missing NA")
      == CommandResult { stdout: "day,units,price\nNA,NA,NA\n2027-01-09,NA,4.25\n" }
  })
}

test "an empty word is the same as no --missing" with scenarios {
  with_packed("m", gaps, () => {
    option = each("", "--missing ''", "--missing=")
    expect run_command("get m.rows 1 {option}")
      == CommandResult { stdout: "day,units,price\n,0,\n" }
  })
}

test "--missing leaves the commas inside a text alone" with scenarios {
  with_packed("m", "store,note,units\nCA_1,\"Tea,, green\",\n\"\",007,3\n", "--text", () => {
    expect run_command(`unpack m.rows --missing '\N'`)
      == CommandResult { stdout: "store,note,units\nCA_1,\"Tea,, green\",\\N\n\\N,007,3\n" }
  })
}

test "any word fills the blank lines of one field as it was typed, but not its blank name"
    with scenarios {
  with_packed("m", "\"\"\n\n1\n\n", each("", "--text"), () => {
    for word in ["NA", " ", "-", "--", "-inf", "--help", "=a=", "é".repeat(16)] {
      for option in ["--missing '{word}'", "'--missing={word}'"] {
        expect run_command("unpack {option} m.rows")
          == CommandResult { stdout: "\"\"\n{word}\n1\n{word}\n" }
      }
    }
  })
}

test "a value that would be printed just like the word is printed in quotes" with scenarios {
  with_packed("m", gaps, () => {
    for (word, line) in [
      ("2027-01-07", `"2027-01-07",2027-01-07,19.90`),
      ("19.90", `2027-01-07,19.90,"19.90"`),
      ("19.9", "2027-01-07,19.9,19.90"),
      ("9.90", "2027-01-07,9.90,19.90"),
    ] {
      expect run_command("get m.rows 0 --missing {word}")
        == CommandResult { stdout: "day,units,price\n{line}\n" }
    }
  })
}

test "a value that equals the word but is spelled otherwise is printed bare" with scenarios {
  with_packed("m", "units,price\n-999,-999\n,0.25\n", () => {
    expect run_command("unpack m.rows --missing=-999")
      == CommandResult { stdout: "units,price\n\"-999\",-999.00\n-999,0.25\n" }
  })
}

test "a text that's the word is printed in quotes, whether it was packed or set" with scenarios {
  with_packed("m", "a,b,c,d\nNA,,na,1\n", "--text", () => {
    expect run_command("set m.rows 0 d=NA").exit_code == 0
    expect run_command("unpack m.rows --missing NA")
      == CommandResult { stdout: "a,b,c,d\n\"NA\",NA,na,\"NA\"\n" }
  })
}

test "a wrong word is a wrong option, and nothing is printed or saved" with scenarios {
  with_packed("m", gaps, () => {
    rule = "UTF-8 of up to 32 bytes, without a comma, a double quote, CR or LF"
    names = file_names()
    command = each("get m.rows 0", "unpack m.rows", "unpack m.rows -o out.csv")
    for word in ["N,A", "\"NA\"", "N\rA", "NA\n", "x".repeat(33)] {
      expect run_command("{command} --missing '{word}'")
        == CommandResult { exit_code: 2, stderr: "narrow: --missing has to be {rule}\n" }
    }

    expect file_names() == names
  })
}

test "only get and unpack take --missing, and their help has it" with scenarios {
  with_packed("m", gaps, () => {
    for command in ["plan m.csv", "pack m.csv m.rows", "set m.rows 0 units=", "report m.rows"] {
      refused = run_command("{command} --missing NA")
      expect refused.exit_code == 2 and refused.stdout == ""
      expect refused.stderr.contains("unknown option --missing")
    }

    for command in ["get", "unpack"] {
      expect run_command("{command} --help").stdout.contains("--missing WORD")
    }
  })
}
