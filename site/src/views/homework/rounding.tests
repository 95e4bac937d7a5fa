// Rounded answers.
import test_tabs { css }
import ../helpers { checking, next_question }

with test_tabs

test "a rounded answer is typeset with ≈, and marked" {
  (last, shown) = each(
    ("x ≈ 0.33", "x≈0.33"),
    ("x ≈ 0.3", "x≈0.3"),
    ("x ~ 0.3333", "x≈0.3333"),
    ("x ≈ 0.33 (to 2 d.p.)", "x≈0.33"),
  )
  tab = checking("3x = 1\nx = 1/3\n{last}")
  expect tab.texts(css(".report h2")) == ["Every line is right"]
  expect tab.texts(css(".finding")) == ["The problem", "Follows", "Rounded correctly"]
  expect tab.texts(css("li:last-child .written svg")) == [shown]
}

test "a right rounding finishes its problem, and a wrong one is a faulty line" {
  tab = checking("3x = 2\nx ≈ 0.67")
  expect tab.texts(css(".report h2")) == ["Every line is right"]
  tab.type("Homework", "3x = 2\nx ≈ 0.66")
  expect tab.texts(css(".report h2")) == ["The first faulty line is line 2"]
  expect tab.texts(css(".finding")) == ["The problem", "Rounded wrongly"]
  expect tab.texts(css(".why")) == ["To 2 decimal places, the solution of the step before is 0.67."]
  tab.type("Homework", "3x < 2\nx ≈ 0.67")
  expect tab.texts(css(".why")) == ["The step before has no single solution to round."]
}

test "an exact answer and its rounding get a row each, with that line's number" {
  tab = checking("8x = -1\nx = -1/8 ≈ -0.13")
  expect tab.texts(css(".report h2")) == ["Every line is right"]
  expect tab.texts(css(".report .count")) == ["1", "2", "2"]
  expect tab.texts(css(".written svg")) == ["8x=−1", "x=−18", "x≈−0.13"]
  tab.type("Homework", "8x = -1\nx = -1/8 ≈ -0.12")
  expect tab.texts(css(".report h2")) == ["The first faulty line is line 2"]
  expect tab.texts(css(".finding")) == ["The problem", "Follows", "Rounded wrongly"]
  expect tab.texts(css("li:last-child .why"))
    == ["To 2 decimal places, the solution of the step before is −0.13."]
}

test "the places that were written count, even if they're zeros" {
  tab = checking("200x = 201\nx ≈ 1.01\nx ≈ 1.0\nx ≈ 1\nx ≈ 1.00")
  right = "Rounded correctly"
  expect tab.texts(css(".finding")) == ["The problem", right, right, right, "Rounded wrongly"]
  expect tab.texts(css(".written svg")) == ["200x=201", "x≈1.01", "x≈1.0", "x≈1", "x≈1.00"]
  expect tab.texts(css(".why")) == ["To 2 decimal places, the solution of the step before is 1.01."]
}

test "a rounding is judged from the step before, even if that's faulty, but not if it's mistyped" {
  tab = checking("3x + 1 = 3\n3x = 4\nx ≈ 1.33")
  expect tab.texts(css(".report h2")) == ["The first faulty line is line 2"]
  expect tab.texts(css(".finding")) == ["The problem", "Doesn’t follow", "Rounded correctly"]
  tab.type("Homework", "3x + = 3\nx ≈ 1.33")
  expect tab.texts(css(".finding")) == ["Not checked"]
  expect tab.texts(css(".written svg")) == ["x≈1.33"]
}

test "the places that an answer is rounded to are a note" {
  tab = checking("3x = 2")
  for (answer, note) in [
    ("x ≈ 0.67", "2 d.p."),
    ("x = 2/3 ≈ 0.67", "2dp"),
    ("x ≈ 0.7", "1 decimal place"),
  ] {
    tab.type("Homework", "3x = 2\n{answer} ({note}){next_question}")
    expect tab.texts(css(".report h2")) == ["Every line is right", "Every line is right"]
    expect tab.texts(css(".note")) == [note]
  }

  tab.type("Homework", "3x = 2\nx ≈ 0.66 (2 d.p.){next_question}")
  expect tab.texts(css(".report:first-child .finding")) == ["The problem", "Rounded wrongly"]
}

test "a right rounding that's written with = is faulty, and its hint says to write ≈" {
  tab = checking("3x = 2\nx = 0.67{each("", " (2 d.p.)")}{next_question}")
  expect tab.texts(css(".report:first-child .finding")) == ["The problem", "Doesn’t follow"]
  expect tab.has_text(css(".advice"), "write x ≈ 0.67")
  tab.type("Homework", "3x = 2\nx = 0.66{next_question}")
  expect tab.texts(css(".advice")) is [advice] and not advice.contains("≈")
}

test "other uses of ≈ can't be checked" {
  tab = checking("3x = 1\n{each("2x ≈ 0.67", "x ≈ 1/3")}")
  expect tab.texts(css(".report h2")) == ["Line 2 can’t be checked"]
}
