fn parse_fresh(lines: Str, field_count: Size) -> Batch {
  var notations = List<Notation?>.filled(field_count, none)
  _ = parse(lines, edit notations)
  parse(lines, edit notations)
}

test "cells may be empty or quoted, and lines may end in CR LF or nothing" {
  expect parse_fresh("1,\r\n\"\",\"-2\"\n3,4", 2)
    == Batch { rows: 3, columns: [[1, none, 3], [none, -2, 4]] }
}

test "with one field, a blank line is a missing value" {
  expect parse_fresh("\n5\n\n", 1).columns == [[none, 5, none]]
}

test "notations are learned from the cells" {
  var notations = List<Notation?>.filled(3, none)
  lines = "2,,\n1.25,1970-01-03,\n0.5,,\n"
  _ = parse(lines, edit notations)
  expect notations == [some(:number(2)), some(:date), none]
  expect parse(lines, edit notations).columns[..2] == [[200, 125, 50], [none, 2, none]]
}

test "a bad row says what's wrong" {
  expect parse_fresh("1,2\n\n", 2) fails BadRow { row: 1, problem: :cell_count(1) }
  expect parse_fresh("1,2,\n", 2) fails BadRow { row: 0, problem: :cell_count(3) }
  expect parse_fresh("1,2\n3,x\n", 2) fails BadRow { row: 1, problem: :misfit(1, "x", :unreadable) }
  expect parse_fresh("\"1\n2\"\n", 1) fails BadRow { row: 0, problem: :misfit(0, _, :unreadable) }
}
