import ./pasted { split_problems }

fn marked(homework: Str) -> List<Row> { mark(split_problems(homework)[0]) }

expect verdict(marked("2x + 1 = 7\n2x = 6\nx = 3")) == :solved
expect verdict(marked("7 = 2x + 1\n3 = x")) == :solved
expect verdict(marked("x = x + 1\n0 = 1\nNo solution")) == :solved
expect verdict(marked("2x + 1 = 7\nx = 6/2")) == :unfinished
expect verdict(marked("x = x + 1\n0 = 1")) == :unfinished
expect verdict(marked("2x + 1 = 7")) == :not_started
expect verdict(marked("2x + 1 = 7\n\n2x = 8\nx = 4")) == :faulty_at(3)
expect verdict(marked("2x + 1 = 7\n2x = \nx = 3")) == :unreadable_at(2)
expect verdict(marked("2x + 1 = 7\n2x = \nx = 4")) == :faulty_at(3)

test "two slips that cancel are both found, though the answer is right" {
  rows = marked("2x + 1 = 7\n2x = 7 - 1\n2x = -6\nx = 3")
  expect rows.map(row => row.finding is :faulty(_)) == [false, false, true, true]
  expect verdict(rows) == :faulty_at(3)
  expect sound_lines(rows).map(it => it.text) == ["2x + 1 = 7", "2x = 7 - 1"]
}

test "any text can be marked" (homework: Text) {
  for lines in split_problems(homework) { _ = verdict(mark(lines)) }
}
