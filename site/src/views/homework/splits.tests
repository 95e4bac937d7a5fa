// Where one problem ends and the next starts.
import test_tabs { css }
import ../helpers { checking, next_question }

with test_tabs

test "a remark under an answer stays there, and the next question is marked by itself" {
  (remark, heading) = each(
    ("Check: 2(2) + 3 = 7", "Every line is right"),
    ("Check: 2x + 3 = 7", "Every line is right"),
    ("Check: 2x = 4", "Line 4 can’t be checked"),
  )
  tab = checking("1. 2x + 3 = 7\n2x = 4\nx = 2\n{remark}\n\n2. 3x - 1 = 8\n3x = 7\nx = 7/3")
  expect tab.texts(css(".report h2")) == [heading, "The first faulty line is line 7"]
  expect tab.texts(css(".report li:first-child .count")) == ["1", "6"]
  expect tab.texts(css(".report li:first-child .finding")) == ["The problem", "The problem"]
  tab.click(css(".report + .report button"))
  expect tab.value("Equation or inequality") == "3x - 1 = 8"
}

test "an answer that's given again as an interval still ends its problem" {
  tab = checking("-2x < 6\nx > -3\n(-3, ∞)\n\nx/2 = 4\nx = 8")
  expect tab.texts(css(".report h2")) == ["Line 3 can’t be checked", "Every line is right"]
}

test "a gap after a rounded answer starts a new problem" {
  tab = checking("3x = 1\nx ≈ 0.33\n\n2x = 8\nx = 4")
  expect tab.texts(css(".report h2")) == ["Every line is right", "Every line is right"]
}

test "an answer that can't be read ends its problem, and can be checked" {
  tab = checking("{each("2x = 4\nx = 2 cm", "3x > 2\nx > 2/3 ≈ 0.67")}{next_question}")
  expect tab.texts(css(".report h2")) == ["Line 2 can’t be checked", "Every line is right"]
  tab.type("Homework", "2x = 4\nx = 2 cm\n2(2) = 4")
  expect tab.texts(css(".report h2")) == ["Line 2 can’t be checked"]
  expect tab.texts(css(".finding")) == ["The problem", "Check: true"]
}

test "an answer with ≦ ends its problem, but not one with ＜" {
  tab = checking("2x <= 4\nx ≦ 2\n\n3x = 9\nx = 3")
  expect tab.texts(css(".report h2")) == ["Line 2 can’t be checked", "Every line is right"]
  tab.type("Homework", "2x <= 4\nx ＜ 2\n\n3x = 9\nx = 3")
  expect tab.texts(css(".report h2")) == ["The first faulty line is line 4"]
}

test "the number after an unfinished question starts the next one" {
  gap = each("\n", "")
  tab = checking("1. 2x + 3 = 7\n2x = 4\n{gap}2. 3x - 1 = 8\n3x = 9\nx = 3")
  expect tab.texts(css(".report h2")) == ["Right so far, but not finished", "Every line is right"]
}

test "the number after an answer that can't be read starts the next question" {
  tab = checking("1) 2x + 3 = 7\n2x = 4\nx = 4/2 = 2!\n2) 3y - 1 = 8\n3y = 9\ny = 3")
  expect tab.texts(css(".report h2")) == ["Line 3 can’t be checked", "Every line is right"]
}

test "a remark among numbered steps doesn't hide a fault" {
  tab = checking("1) 2x + 3 = 7\ntake 3 from both sides\n2) 2x = 10\n3) x = 5")
  expect tab.texts(css(".report h2")) == ["The first faulty line is line 3"]
}

test "double-spacing a numbered question doesn't hide a fault" {
  tab = checking("1. 2x + 3 = 7\n\n2x = 7 - 3\n\n2x = 10\n\nx = 5")
  expect tab.texts(css(".report h2")) == ["The first faulty line is line 5"]
}

test "a mistyped line isn't given to a question with its own number" {
  tab = checking("1. x + 1 = 3\nx = 2\n\n2 + 1 = 3)\n\n2. 3x = 9\nx = 3")
  expect tab.texts(css(".report h2")) == ["Line 4 can’t be checked", "Every line is right"]
  expect tab.texts(css(".report:first-child .count")) == ["1", "2", "4"]
}

test "numbered questions are kept apart, though they're unfinished or mistyped" {
  tab = checking(
    "1(a) 2x + 3 = 7\n2x = 4\n1(b) 2(y + 1 = 8\n2y + 2 = 8\ny = 3 cm\n1(c) 3z = 9\nz = 3"
  )
  expect tab.texts(css(".report h2"))
    == ["Right so far, but not finished", "Line 3 can’t be checked", "Every line is right"]
  expect tab.texts(css(".report:nth-child(2) .count")) == ["3", "4", "5"]
  expect tab.texts(css(".report:nth-child(2) li:nth-child(2) .finding")) == ["Not checked"]
}

test "a question's check stays with it, and the next letter starts another" {
  tab = checking(
    "A) 3(x - 1) < 9\n3x < 9 + 3\n= 12\nx < 4\nCheck: 3(x - 1) < 9\n3(0 - 1) < 9\nB) 2x = 2x + 1\n0 = 1, no solution"
  )
  expect tab.texts(css(".report h2")) == ["Every line is right", "Every line is right"]
  expect tab.texts(css(".report:first-child .finding"))[4..] == ["The problem again", "Check: true"]
  expect tab.texts(css(".report + .report .count")) == ["7", "8", "8"]
}
