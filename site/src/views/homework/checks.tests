// Checks by substitution, and the problem written again.
import test_tabs { css }
import ../helpers { checking, written_lines }

with test_tabs

test "a true check under the answer is marked as one" {
  front = each("", "Check: ")
  tab = checking("2x + 3 = 7\n2x = 4\nx = 2\n{front}2(2) + 3 = 7\n7 = 7")
  expect tab.texts(css(".report h2")) == ["Every line is right"]
  expect tab.texts(css(".finding"))
    == ["The problem", "Follows", "Follows", "Check: true", "Check: true"]
}

test "a line with no letter is a step if there's no answer above it" {
  tab = checking("2x + 3 = 7\n2(2) + 3 = 7\n7 = 7")
  expect tab.texts(css(".report h2")) == ["The first faulty line is line 2"]
}

test "a false check shows what its sides come to, and isn't the fault" {
  tab = checking("2x + 3 = 7\n2x = 10\nx = 5\nCheck: 2(5) + 3 = 7")
  expect tab.texts(css(".report h2")) == ["The first faulty line is line 2"]
  expect tab.texts(css("li:last-child .finding")) == ["Check: false"]
  expect tab.texts(css("li:last-child .why")) == ["This comes to 13 = 7."]
}

test "a false check under right working is named in the heading" {
  tab = checking("-2x < 6\nx > -3\nCheck:\n-2(0) < 6\n-2(-4) < 6\n\n3x = 9\nx = 3")
  expect tab.texts(css(".report h2"))
    == ["Every step is right, but the check on line 5 is false", "Every line is right"]
  expect tab.texts(css(".report:first-child .count")) == ["1", "2", "4", "5"]
  expect tab.texts(css(".report:first-child .finding"))
    == ["The problem", "Follows", "Check: true", "Check: false"]
  expect tab.texts(css(".why")) == ["This comes to 8 < 6."]
  expect tab.count(css(".report button")) == 0
}

test "a step under a check is compared with the step above it" {
  tab = checking("2x = 6\nx = 6/2\n2(3) = 6\n{each("x = 4", "no solution")}")
  expect tab.texts(css(".report h2")) == ["The first faulty line is line 4"]
  expect tab.texts(css(".sound strong")) == ["x = 3"]
  tab.click("Go on from the last good line")
  expect written_lines(tab) == ["2x=6", "x=62"]
}

test "a slip is pointed out in the step above a check, and not in the check" {
  tab = checking("-2x < 6\nx > -3\n0 > -3\nx < -3")
  expect tab.texts(css("li:nth-child(2) .highlight")) == [">"]
  expect tab.texts(css(".highlight")) == [">", "<"]
}

test "a check that starts with a number in brackets isn't a new question" {
  tab = checking("(1) x + 3 = 7\nx = 4\n(2) x - 1 = 8\nx = 9\n(9) - 1 = 8\n(3) -2x < 6\nx < -3")
  expect tab.texts(css(".report h2"))
    == ["Every line is right", "Every line is right", "The first faulty line is line 7"]
  expect tab.texts(css(".report:nth-child(2) .count")) == ["3", "4", "5"]
  expect tab.texts(css(".report:nth-child(2) li:last-child .finding")) == ["Check: true"]
}

test "a check may write the problem out again" {
  homework = "2x + 3 = 7\n2x = 4\nx = 2\n\nCheck:\n2x + 3 = 7\n2(2) + 3 = 7\n7 = 7"
  unspaced = homework.replace("\n\n", "\n")
  tab = checking(homework)
  expect tab.texts(css(".report .count")) == ["1", "2", "3", "6", "7", "8"]
  for text in [
    homework,
    unspaced,
    unspaced.replace("\n", "\n\n"),
    homework.replace("Check:\n2x + 3 = 7", "Check: 2x+3=7"),
  ] {
    tab.type("Homework", text)
    expect tab.texts(css(".report h2")) == ["Every line is right"]
    expect tab.texts(css(".finding"))
      == ["The problem", "Follows", "Follows", "The problem again", "Check: true", "Check: true"]
    expect tab.texts(css("li:nth-child(4) .written svg")) == ["2x+3=7"]
  }
}

test "the problem written out again hides no fault, and takes in no other problem" {
  tab = checking("2x + 3 = 7\n2x = 10\nx = 5\nCheck:\n2x + 3 = 7\n2(5) + 3 = 7")
  expect tab.texts(css(".report h2")) == ["The first faulty line is line 2"]
  expect tab.texts(css(".finding"))[3..] == ["The problem again", "Check: false"]
  tab.type("Homework", "2x = 4\nx = 2\nCheck:\n\n3x = 9\nx = 3")
  expect tab.texts(css(".report h2")) == ["Every line is right", "Every line is right"]
}

test "the problem written again may share its line with the checks" {
  tab = checking("2x + 3 = 7\nx = 2\nCheck: 2x + 3 = 7 => 2(2) + 3 = 7 => 7 = 7 ✓")
  expect tab.texts(css(".report h2")) == ["Every line is right"]
  expect tab.texts(css(".report .count")) == ["1", "2", "3", "3", "3"]
  expect tab.texts(css(".finding"))[2..] == ["The problem again", "Check: true", "Check: true"]
}

test "a note that starts with Check may lead up to the problem written again" {
  tab = checking("2x + 3 = 7\nx = 2\nCheck by substituting: 2x + 3 = 7\n2(2) + 3 = 8")
  expect tab.texts(css(".report h2")) == ["Every step is right, but the check on line 4 is false"]
  expect tab.texts(css("li:nth-child(3) .finding")) == ["The problem again"]
  expect tab.texts(css("li:nth-child(3) .note")) == ["Check by substituting"]
}

test "what Check leads up to is quoted with the word, if it's no check" {
  tab = checking("2x + 3 = 7\nx = 2\nCheck with 2: 2(2 + 3 = 7")
  expect tab.texts(css(".report h2")) == ["Line 3 can’t be checked"]
  expect tab.texts(css("li:nth-child(3) .note")) == ["Check with 2"]
  expect tab.texts(css(".complaint code")) == ["Check: 2(2 + 3 = 7"]
  expect tab.texts(css(".complaint mark")) == [":"]
  tab.type("Homework", "2x + 3 = 7\nx = 2\nCheck\n= 2")
  expect tab.texts(css(".complaint code")) == ["Check: = 2"]
}

test "the problem written again can't be read once it has gone with a mistyped problem" {
  tab = checking("2x = 4\nx = 2\n\n(3x = 9\nCheck\n2x = 4\n\n3x = 9")
  expect tab.texts(css(".report h2")) == ["Every line is right", "Line 4 can’t be checked"]
  expect tab.texts(css(".complaint code")) == ["(3x = 9", "Check: 2x = 4"]
  expect tab.texts(css(".report + .report .finding")) == ["Not checked"]
}
