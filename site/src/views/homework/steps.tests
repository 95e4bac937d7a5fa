// Steps that run on, go on from the line above or share a line, and the notes around them.
import test_tabs { css }
import ../helpers { checking, written_lines }

with test_tabs

test "steps and checks may run on" {
  homework = "2x + 3 = 7\n2x = 7 - 3 = 4\nx = 4/2 = 2\nCheck: 2(2) + 3 = 4 + 3 = 7"
  tab = checking(homework)
  expect tab.texts(css(".report h2")) == ["Every line is right"]
  expect tab.texts(css(".finding")) == ["The problem", "Follows", "Follows", "Check: true"]
  expect tab.texts(css(".written svg")) == ["2x+3=7", "2x=7−3=4", "x=42=2", "22+3=4+3=7"]
  tab.type("Homework", homework.replace("4 + 3", "5 + 3"))
  expect tab.texts(css(".report h2")) == ["Every step is right, but the check on line 4 is false"]
  expect tab.texts(css(".why")) == ["This comes to 7 = 8 = 7."]
}

test "a slip inside a run-on line is named, and the next step is compared with its ends" {
  tab = checking("2x + 3 = 7\n2x = 7 - 3 = 5\nx = 5/2")
  expect tab.texts(css(".report h2")) == ["The first faulty line is line 2"]
  expect tab.texts(css(".advice")) == ["Arithmetic slip. 7 − 3 isn’t 5."]
  expect tab.texts(css(".diagnosis .remark")) == [
    "Try x = 2. The line before gives 7 = 7, which is true. This line gives 4 = 4 = 5, which is false.",
  ]

  expect tab.texts(css(".finding"))
    == ["The problem", "Doesn’t follow", "Follows, but after a fault"]
  tab.type("Homework", "2x + 3 = 7\n2x = 7 + 3 = 10\nx = 5/2")
  expect tab.has_text(css("li:nth-child(2) .advice"), "Likely sign slip. It looks as if +3 crossed")
  tab.type("Homework", "2x + 3 = 7\n2x = 7 + 3 = 4\nx = 5/2")
  expect tab.texts(css(".report h2")) == ["The first faulty line is line 2"]
}

test "a slip that's made from a run-on line is pointed out in its ends" {
  tab = checking("2x + 3 = 7\n7 = 3 + 4 = 2x + 3\n7 + 3 = 2x")
  expect tab.texts(css(".highlight")) == ["+3", "+3"]
}

test "a line that starts with = runs on from the one above, in a row of its own" {
  tab = checking("-2x < 6\n\nx > 6/(-2)\n\n= 3")
  expect tab.texts(css(".report h2")) == ["The first faulty line is line 5"]
  expect tab.attribute(css("li:nth-child(3) .written svg"), "aria-label") == "x > 6/(-2) = 3"
  expect tab.texts(css(".advice")) == ["Arithmetic slip. 6/(−2) isn’t 3."]
  tab.type("Homework", "-2x < 6\n\nx > 6/(-2)\n\n= -3")
  expect tab.texts(css(".report h2")) == ["Every line is right"]
  tab.type("Homework", "x = 4/2\nQ2\n= 2")
  expect tab.texts(css(".report h2"))
    == ["There’s no working to check yet", "Line 3 can’t be checked"]
  expect tab.has_text(css(".complaint"), "just above it, to run on from")
}

test "steps that share a line get a row each, with that line's number" {
  tab = checking("3(x + 1) = 9 => 3x + 3 = 9 => 3x = 12, so x = 4")
  expect tab.texts(css(".report h2")) == ["The first faulty line is line 1"]
  expect tab.texts(css(".report .count")) == ["1", "1", "1", "1"]
  expect tab.texts(css(".finding"))
    == ["The problem", "Follows", "Doesn’t follow", "Follows, but after a fault"]
  tab.click("Go on from the last good line")
  expect written_lines(tab) == ["3x+1=9", "3x+3=9"]
}

test "an answer in words is marked, even after a comma or in brackets" {
  (last, heading) = each(
    ("3 = 5, no solution", "Every line is right"),
    ("3 = 5 (infinitely many solutions)", "The first faulty line is line 2"),
  )
  tab = checking("2x + 3 = 2x + 5\n{last}")
  expect tab.texts(css(".report h2")) == [heading]
  expect tab.texts(css(".report .count")) == ["1", "2", "2"]
}

test "notes are shown in their rows, and aren't marked" {
  homework = "Name: Sam\nHomework 4\nQ1 Solve for x: 2x + 3 = 7\nSubtract 3 from both sides\n2x = 4\nTherefore, x = 2 (divide by 2) ✓"
  tab = checking(homework)
  expect tab.texts(css(".report h2")) == ["Every line is right"]
  expect tab.texts(css(".report .count")) == ["1", "2", "3", "4", "5", "6"]
  expect tab.texts(css(".finding")) == ["Note", "Note", "The problem", "Note", "Follows", "Follows"]
  expect tab.texts(css(".note")) == [
    "Name: Sam",
    "Homework 4",
    "Solve for x",
    "Subtract 3 from both sides",
    "Therefore",
    "divide by 2",
    "✓",
  ]

  expect tab.count(css(".report button")) == 0
  tab.type("Homework", homework.replace("2x = 4", "2x = 10 (subtract 3)"))
  expect tab.texts(css(".report h2")) == ["The first faulty line is line 5"]
  expect tab.texts(css(".report + .report li:first-child .highlight")) == ["+3"]
}

test "what may be a wrong conclusion is never taken for a note" {
  last = each("The answer is 3", "2x + 4", "x = 2 (or x = 3)", "1 < x < 3")
  tab = checking("2x + 3 = 7\n2x = 4\nx = 2\n{last}")
  expect tab.texts(css(".report h2")) == ["Line 4 can’t be checked"]
  expect tab.texts(css(".report .count")) == ["1", "2", "3", "4"]
}
