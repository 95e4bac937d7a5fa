// Faults, lines that can't be read, and going on in the solver.
import test_tabs { css, open_tab }
import ../helpers { checking, move_name, written_lines }

with test_tabs

test "each of the sample's problems is marked, and its slip pointed out" {
  tab = open_tab("/")
  tab.click("Check homework")
  expect tab.texts(css(".report h2")) == [
    "The first faulty line is line 2",
    "The first faulty line is line 10",
    "Every line is right",
  ]

  expect tab.texts(css(".highlight")) == ["−3", "−6", ">", ">"]
  expect tab.texts(css(".sound strong")) == ["x = 3", "x < 6"]
  expect tab.texts(css(".faulty strong")) == ["x = −1", "x > 6"]
}

test "a slip is marked once, and goes when it's mended" {
  tab = checking("3(x + 1) + 2 = 20\n3x + 5 = 20\n\n3x = 25\nx = 25/3")
  expect tab.texts(css(".report .count")) == ["1", "2", "4", "5"]
  expect tab.texts(css(".finding"))
    == ["The problem", "Follows", "Doesn’t follow", "Follows, but after a fault"]
  expect tab.has_text(css(".advice"), "+5 crossed to the other side without changing sign")
  tab.type("Homework", "3(x + 1) + 2 = 20\n3x + 5 = 20\n\n3x = 15")
  expect tab.texts(css(".report h2")) == ["Right so far, but not finished"]
}

test "a line that can't be read is never passed as right" {
  tab = checking("2x = 4\nx^2 = 4\nx = 2")
  expect tab.texts(css(".report h2")) == ["Line 2 can’t be checked"]
  expect tab.texts(css(".complaint mark")) == ["^"]
}

test "a mistyped problem heads its own report, which isn't called right" {
  homework = "x + 1 = 3\nx = 2\n\n2(x + 3 = 14\n2x + 3 = 14\n2x = 11\nx = 11/2"
  tab = checking(homework)
  expect tab.texts(css(".report h2")) == ["Every line is right", "Line 4 can’t be checked"]
  expect tab.texts(css(".report + .report .count")) == ["4", "5", "6", "7"]
  expect tab.texts(css(".finding"))
    == ["The problem", "Follows", "Not checked", "Follows", "Follows"]
  expect tab.count(css(".report button")) == 0
  tab.type("Homework", homework.replace("2(x + 3", "2(x + 3)"))
  expect tab.texts(css(".report h2")) == ["Every line is right", "The first faulty line is line 5"]
}

test "a mistyped problem is named ahead of a fault, but a title isn't" {
  (first, heading, findings) = each(
    ("2(x + 3 = 14", "Line 1 can’t be checked", "Not checked"),
    ("Homework 4", "The first faulty line is line 4", "Note, The problem"),
  )
  tab = checking("{first}\n2x + 3 = 14\n2x = 11\nx = 5")
  expect tab.texts(css(".report h2")) == [heading]
  expect tab.texts(css(".finding")).join(", ") == "{findings}, Follows, Doesn’t follow"
}

test "a line with ⩽ can be a mistyped problem, but not one with ≦" {
  (first, finding) = each(("2x ≦ 4", "The problem"), ("2x ⩽ (4", "Not checked"))
  tab = checking("{first}\n2x <= 4\nx <= 2")
  expect tab.texts(css(".report h2")) == ["Line 1 can’t be checked"]
  expect tab.texts(css("li:nth-child(2) .finding")) == [finding]
}

test "a problem can't run on" {
  tab = checking("2x + 3 = 7 = 4\n2x = 4\nx = 2")
  expect tab.texts(css(".report h2")) == ["Line 1 can’t be checked"]
  expect tab.is_visible("A problem can have only one =, <, >, <= or >=.")
}

test "the method goes on from the last good line, and the homework is kept" {
  homework = "2(x + 3) = 10\nx + 3 = 5\nx = 8"
  tab = checking(homework)
  tab.click("Go on from the last good line")
  expect written_lines(tab) == ["2x+3=10", "x+3=5"] and tab.is_focused("Your next line")
  expect tab.value("Equation or inequality") == "2(x + 3) = 10"
  tab.reload()
  tab.click("Check homework")
  expect tab.value("Homework") == homework
}

test "the method goes on past lines that can't be read, but not past a fault" {
  tab = checking("2(x + 3) = 10\nx + 3 =\nx + 3 = 5\nx = 8")
  expect tab.texts(css(".report h2")) == ["The first faulty line is line 4"]
  expect tab.texts(css(".complaint code")) == ["x + 3 ="]
  tab.click("Go on from the last good line")
  expect written_lines(tab) == ["2x+3=10", "x+3=5"] and move_name(tab) == "Your line"
}

test "the method goes on past notes, but not past a fault" {
  tab = checking("Find x\n2(x + 3) = 10\nhalve it\nx + 3 = 5\ntake 3\nx = 8\n2x = 16\nx = 2")
  tab.click("Go on from the last good line")
  expect written_lines(tab) == ["2x+3=10", "x+3=5"] and move_name(tab) == "Your line"
}

test "there's nothing to go on from if no line can be read" {
  tab = checking("x^2 = 4")
  expect tab.texts(css(".report h2")) == ["Line 1 can’t be checked"]
  expect tab.count(css(".report button")) == 0
}
