// Headings, numbering and the labels of steps.
import test_tabs { css }
import ../helpers { checking, written_lines }

with test_tabs

test "a number on a line of its own gets no mark" {
  tab = checking("1.\n2x + 3 = 7\nx = 2\n2.\n3x = 9\nx = 3")
  expect tab.texts(css(".report h2")) == ["Every line is right", "Every line is right"]
  expect tab.texts(css(".report:first-child .count")) == ["2", "3"]
  expect tab.texts(css(".report + .report .count")) == ["5", "6"]
}

test "a letter on a line of its own numbers the question below it" {
  tab = checking("a)\n5x = 2x + 9\n3x = 9\nb)\n-x > 4\nx > -4")
  expect tab.texts(css(".report h2"))
    == ["Right so far, but not finished", "The first faulty line is line 6"]
}

test "questions can be numbered (1) and (2)" {
  tab = checking("(1) x + 3 = 7\nx = 4\n(2) x - 1 = 8\nx = 9")
  expect tab.texts(css(".report h2")) == ["Every line is right", "Every line is right"]
}

test "subquestions are marked apart, and the solver is given a line's ends" {
  (first, second) = each(("1a)", "1b)"), ("a.", "b."))
  tab = checking("{first} 2x + 3 = 7\n2x = 7 - 3 = 4\n{second} 3x = 9\nx = 9/3 = 3")
  expect tab.texts(css(".report h2")) == ["Right so far, but not finished", "Every line is right"]
  tab.click("Go on from the last good line")
  expect written_lines(tab) == ["2x+3=7", "2x=4"]
}

test "questions can be numbered as a textbook numbers them" {
  tab = checking("3x = 9")
  for (first, second) in [
    ("(i) ", "(ii) "),
    ("h) ", "i) "),
    ("A) ", "B) "),
    ("iv) ", "v) "),
    ("1(a) ", "1(b) "),
    ("1. (a) ", "(b) "),
    ("Question 1a\n", "Question 1b\n"),
  ] {
    tab.type("Homework", "{first}3x = 9\nx = 3\n\n{second}4x = 4\nx = 1")
    expect tab.texts(css(".report h2")) == ["Every line is right", "Every line is right"]
    expect tab.texts(css(".written svg")) == ["3x=9", "x=3", "4x=4", "x=1"]
  }
}

test "what could be the unknown isn't taken for numbering" {
  tab = checking("3x = 9")
  for homework in ["2(a) + 1 = 7\na = 3", "(i) + 1 = 7\ni = 6", "Problem 2a + 1 = 7\na = 3"] {
    tab.type("Homework", homework)
    expect tab.texts(css(".report h2")) == ["Every line is right"]
  }
}

test "a heading's count isn't mixed up with the problem's first number" {
  tab = checking("Exercise 1.2 (x + 1)/2 = 4\nx = 7\nProblem 2x + 3 = 7\nx = 2")
  expect tab.texts(css(".report h2")) == ["Every line is right", "Every line is right"]
}

test "a line isn't marked on a guess at where its label ends" {
  tab = checking(
    "3 - 2x = 7\nStep 1 – 2x = 4\nx = -2\nQ2 - 2x + 3 = 7\nx = 2\nProblem 1.5x = 3\nx = 2"
  )
  expect tab.texts(css(".report h2"))
    == ["Line 2 can’t be checked", "Line 4 can’t be checked", "Line 6 can’t be checked"]
  expect tab.texts(css(".complaint mark")) == ["Step 1", "Q2", "Problem 1.5"]
  expect tab.texts(css(".complaint p")).all(advice => advice.contains("Put a colon"))
}
