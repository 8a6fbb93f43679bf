import io
import system { FakeDisk }
import tasks
import ./source { Sizes }
import ./survey

with Fs, Disk, FileInfo, FileControl = FakeDisk.new()

const old_file = "NARROW01 and the rest"

test "the file is the same however the input is divided into blocks" {
  lines = List.filled_by(2100, row => "{if row % 50 == 0 { -1000 * row } else { row % 254 }}\n")
  io.save("in.csv", "units\n" + lines.join(""))
  planned = survey.plan(source.open("in.csv"))
  expect planned.header.fields[0].exceptions == 41
  save(source.open("in.csv"), planned, "whole")
  save(source.open("in.csv", Sizes { block: each(3, 100) }), planned, "pieces")
  expect io.read("pieces") == io.read("whole")
  expect io.read("whole").size == planned.header.sections().end
}

// A change that keeps a file's size and time can't be seen from outside it.
test "input that no longer matches the plan leaves the old file" {
  io.save("in.csv", "a\n1\n2\n3\n")
  planned = survey.plan(source.open("in.csv"))
  io.save(
    "in.csv",
    each("a\n1\n2\n", "a\n1\n2\n3\n4\n", "a\n1\n2\n999\n", "a\n1\n2\n0.1\n", "a\n1\n2\n4\n"),
  )
  io.save("out", old_file)
  expect save(source.open("in.csv"), planned, "out") fails io.Error { reason: :changed, .. }
  expect io.read_text("out") == old_file
}

test "a file isn't replaced while another command has it open" {
  io.save("in.csv", "a\n1\n")
  planned = survey.plan(source.open("in.csv"))
  io.save("out", old_file)
  _ = tasks.all(
    () => {
      _in_use = locks.open("out", :reading)
      _ = tasks.sleep(2s)
      expect io.read("out") == old_file.bytes
    },
    () => {
      _ = tasks.sleep(1s)
      save(source.open("in.csv"), planned, "out")
    },
  )

  expect io.read("out").size == planned.header.sections().end
}

test "a text that turns up after the plan was made leaves the old file" {
  io.save("in.csv", "a\nx\ny\n")
  planned = survey.plan_keeping_text(source.open("in.csv"))
  io.save("in.csv", "a\nx\nz\n")
  io.save("out", old_file)
  expect save(source.open("in.csv"), planned, "out") fails io.Error { reason: :changed, .. }
  expect io.read_text("out") == old_file
}
