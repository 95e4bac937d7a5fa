import test_tabs { BrowserTab, css, open_tab, role, wait }
import ./helpers { move_name, solving, written_lines }

with test_tabs

fn checking(homework: Str) -> BrowserTab {
  tab = open_tab("/")
  tab.click("Check homework")
  tab.click("Clear")
  tab.paste("Homework", homework)
  tab
}

test "each of the sample's problems is marked, and its slip pointed out" {
  tab = open_tab("/")
  tab.click("Check homework")
  expect tab.texts(css(".report h2")) == [
    "The first faulty line is line 2",
    "The first faulty line is line 10",
    "Every line is right",
  ]

  expect tab.texts(css(".highlight")) == ["−3", "−6", ">", ">"]
  expect tab.texts(css(".sound strong")) == ["x = 3", "x < 6"]
  expect tab.texts(css(".faulty strong")) == ["x = −1", "x > 6"]
}

test "a slip is marked once, and goes when it's mended" {
  tab = checking("3(x + 1) + 2 = 20\n3x + 5 = 20\n\n3x = 25\nx = 25/3")
  expect tab.texts(css(".report .count")) == ["1", "2", "4", "5"]
  expect tab.texts(css(".finding"))
    == ["The problem", "Follows", "Doesn’t follow", "Follows, but after a fault"]
  expect tab.has_text(css(".advice"), "+5 crossed to the other side without changing sign")
  tab.type("Homework", "3(x + 1) + 2 = 20\n3x + 5 = 20\n\n3x = 15")
  expect tab.texts(css(".report h2")) == ["Right so far, but not finished"]
}

test "the method goes on from the last good line, and the homework is kept" {
  homework = "2(x + 3) = 10\nx + 3 = 5\nx = 8"
  tab = checking(homework)
  tab.click("Go on from the last good line")
  expect written_lines(tab) == ["2x+3=10", "x+3=5"] and tab.is_focused("Your next line")
  expect tab.value("Equation or inequality") == "2(x + 3) = 10"
  tab.reload()
  tab.click("Check homework")
  expect tab.value("Homework") == homework
}

test "a line that can't be read is never passed as right" {
  tab = checking("2x = 4\nx^2 = 4\nx = 2")
  expect tab.texts(css(".report h2")) == ["Line 2 can’t be checked"]
  expect tab.texts(css(".complaint mark")) == ["^"]
}

test "too much homework, or none, gets a sentence" {
  tab = checking("x = 1\n".repeat(201))
  expect tab.is_visible("That’s more than 200 lines. Paste a part at a time.")
  tab.click("Clear")
  expect tab.is_visible("Your lines will be checked here as you type.")
    and tab.is_focused("Homework")
  tab.click("Show a sample")
  expect tab.count(css(".report")) == 3
}

test "the solver keeps its place while homework is checked, even by the arrow keys" {
  tab = solving("2x + 1 = 7")
  tab.press_in("Solve a problem", "right")
  wait(10s)
  tab.press("right")
  expect move_name(tab) == "The problem"
}

test "a remark under an answer stays there, and the next question is marked by itself" {
  (remark, heading) = each(
    ("Check: 2(2) + 3 = 7", "Every line is right"),
    ("Check: 2x + 3 = 7", "Every line is right"),
    ("Check: 2x = 4", "Line 4 can’t be checked"),
  )
  tab = checking("1. 2x + 3 = 7\n2x = 4\nx = 2\n{remark}\n\n2. 3x - 1 = 8\n3x = 7\nx = 7/3")
  expect tab.texts(css(".report h2")) == [heading, "The first faulty line is line 7"]
  expect tab.texts(css(".report li:first-child .count")) == ["1", "6"]
  expect tab.texts(css(".report li:first-child .finding")) == ["The problem", "The problem"]
  tab.click(css(".report + .report button"))
  expect tab.value("Equation or inequality") == "3x - 1 = 8"
}

test "an answer that's given again as an interval still ends its problem" {
  tab = checking("-2x < 6\nx > -3\n(-3, ∞)\n\nx/2 = 4\nx = 8")
  expect tab.texts(css(".report h2")) == ["Line 3 can’t be checked", "Every line is right"]
}

test "the number after an unfinished question starts the next one" {
  gap = each("\n", "")
  tab = checking("1. 2x + 3 = 7\n2x = 4\n{gap}2. 3x - 1 = 8\n3x = 9\nx = 3")
  expect tab.texts(css(".report h2")) == ["Right so far, but not finished", "Every line is right"]
}

test "the number after an answer that can't be read starts the next question" {
  tab = checking("1) 2x + 3 = 7\n2x = 4\nx = 4/2 = 2!\n2) 3y - 1 = 8\n3y = 9\ny = 3")
  expect tab.texts(css(".report h2")) == ["Line 3 can’t be checked", "Every line is right"]
}

test "a remark among numbered steps doesn't hide a fault" {
  tab = checking("1) 2x + 3 = 7\ntake 3 from both sides\n2) 2x = 10\n3) x = 5")
  expect tab.texts(css(".report h2")) == ["The first faulty line is line 3"]
}

test "double-spacing a numbered question doesn't hide a fault" {
  tab = checking("1. 2x + 3 = 7\n\n2x = 7 - 3\n\n2x = 10\n\nx = 5")
  expect tab.texts(css(".report h2")) == ["The first faulty line is line 5"]
}

test "a number on a line of its own gets no mark" {
  tab = checking("1.\n2x + 3 = 7\nx = 2\n2.\n3x = 9\nx = 3")
  expect tab.texts(css(".report h2")) == ["Every line is right", "Every line is right"]
  expect tab.texts(css(".report:first-child .count")) == ["2", "3"]
  expect tab.texts(css(".report + .report .count")) == ["5", "6"]
}

test "a letter on a line of its own numbers the question below it" {
  tab = checking("a)\n5x = 2x + 9\n3x = 9\nb)\n-x > 4\nx > -4")
  expect tab.texts(css(".report h2"))
    == ["Right so far, but not finished", "The first faulty line is line 6"]
}

test "the method goes on past lines that can't be read, but not past a fault" {
  tab = checking("Find x\n2(x + 3) = 10\nhalve it\nx + 3 = 5\ntake 3\nx = 8\n2x = 16\nx = 2")
  tab.click("Go on from the last good line")
  expect written_lines(tab) == ["2x+3=10", "x+3=5"] and move_name(tab) == "Your line"
}

test "there's nothing to go on from if no line can be read" {
  tab = checking("x^2 = 4")
  expect tab.texts(css(".report h2")) == ["Line 1 can’t be checked"]
  expect tab.count(css(".report button")) == 0
}

test "a heading's count isn't mixed up with the problem's first number" {
  tab = checking("Exercise 1.2 (x + 1)/2 = 4\nx = 7\nProblem 2x + 3 = 7\nx = 2")
  expect tab.texts(css(".report h2")) == ["Every line is right", "Every line is right"]
}

test "a tab that was left open doesn't write over newer homework" {
  first = checking("2x = 4")
  second = open_tab("/")
  first.type("Homework", "2x = 4\nx = 2")
  second.click("Check homework")
  second.press_in("Homework", "0")
  first.reload()
  first.click("Check homework")
  expect first.value("Homework") == "2x = 4\nx = 20"
}

type Turn = write | reload

test "tabs that take turns at the homework keep all of it, whichever turn follows which" {
  set_time_limit(120s)
  turns = [(0, Turn.write), (1, Turn.write), (0, Turn.reload), (1, Turn.reload)]
  earlier = turns[each(0..4)]
  tabs = [checking("x = 1"), open_tab("/")]
  tabs[1].click("Check homework")
  var expected = "x = 1"
  for (which, turn) in turns.flat_map(later => [earlier, later]) {
    tab = tabs[which]
    match turn {
      :write => {
        tab.type("Homework", "{tab.value("Homework")}{which}")
        expected.add("{which}")
      }
      :reload => {
        tab.reload()
        tab.click("Check homework")
      }
    }

    expect tabs.map(it => it.value("Homework")) == [expected, expected]
  }
}

test "homework that was cleared by mistake can be brought back" {
  tab = checking("2x = 4\nx = 2")
  tab.click("Clear")
  tab.click("Undo")
  expect tab.value("Homework") == "2x = 4\nx = 2" and tab.is_focused("Homework")
  expect not tab.is_visible("Undo")
}

test "each Undo brings back one cleared text, the latest first, above the student's own" {
  is_cleared_twice = each(true, false)
  tab = checking("5x = 35\nx = 7")
  tab.click("Clear")
  tab.type("Homework", "3")
  if is_cleared_twice {
    tab.click("Clear")
    tab.click("Undo")
    expect tab.value("Homework") == "3"
  }

  expect tab.is_visible("Undo")
  tab.click("Undo")
  expect tab.value("Homework") == "5x = 35\nx = 7\n\n3" and not tab.is_visible("Undo")
}

test "no run of the buttons that replace the text loses the student's own" {
  tab = checking("2x = 4\nx = 2")
  for presses in 1..=4 {
    for _ in 0..presses { tab.click(css(".sheet header button:last-child")) }
    tab.click("Solve a problem")
    tab.click("Check homework")
    tab.click("Undo")
    expect tab.value("Homework") == "2x = 4\nx = 2"
  }
}

test "a line isn't marked on a guess at where its label ends" {
  tab = checking(
    "3 - 2x = 7\nStep 1 – 2x = 4\nx = -2\nQ2 - 2x + 3 = 7\nx = 2\nProblem 1.5x = 3\nx = 2"
  )
  expect tab.texts(css(".report h2"))
    == ["Line 2 can’t be checked", "Line 4 can’t be checked", "Line 6 can’t be checked"]
  expect tab.texts(css(".complaint mark")) == ["Step 1", "Q2", "Problem 1.5"]
  expect tab.texts(css(".complaint p")).all(advice => advice.contains("Put a colon"))
}

test "questions can be numbered (1) and (2)" {
  tab = checking("(1) x + 3 = 7\nx = 4\n(2) x - 1 = 8\nx = 9")
  expect tab.texts(css(".report h2")) == ["Every line is right", "Every line is right"]
}

test "a true check under the answer is marked as one" {
  front = each("", "Check: ")
  tab = checking("2x + 3 = 7\n2x = 4\nx = 2\n{front}2(2) + 3 = 7\n7 = 7")
  expect tab.texts(css(".report h2")) == ["Every line is right"]
  expect tab.texts(css(".finding"))
    == ["The problem", "Follows", "Follows", "Check: true", "Check: true"]
}

test "a line with no letter is a step if there's no answer above it" {
  tab = checking("2x + 3 = 7\n2(2) + 3 = 7\n7 = 7")
  expect tab.texts(css(".report h2")) == ["The first faulty line is line 2"]
}

test "a false check shows what its sides come to, and isn't the fault" {
  tab = checking("2x + 3 = 7\n2x = 10\nx = 5\nCheck: 2(5) + 3 = 7")
  expect tab.texts(css(".report h2")) == ["The first faulty line is line 2"]
  expect tab.texts(css("li:last-child .finding")) == ["Check: false"]
  expect tab.texts(css("li:last-child .why")) == ["This comes to 13 = 7."]
}

test "a false check under right working is named in the heading" {
  tab = checking("-2x < 6\nx > -3\nCheck:\n-2(0) < 6\n-2(-4) < 6\n\n3x = 9\nx = 3")
  expect tab.texts(css(".report h2"))
    == ["Every step is right, but the check on line 5 is false", "Every line is right"]
  expect tab.texts(css(".report:first-child .count")) == ["1", "2", "4", "5"]
  expect tab.texts(css(".report:first-child .finding"))
    == ["The problem", "Follows", "Check: true", "Check: false"]
  expect tab.texts(css(".why")) == ["This comes to 8 < 6."]
  expect tab.count(css(".report button")) == 0
}

test "a step under a check is compared with the step above it" {
  tab = checking("2x = 6\nx = 6/2\n2(3) = 6\n{each("x = 4", "no solution")}")
  expect tab.texts(css(".report h2")) == ["The first faulty line is line 4"]
  expect tab.texts(css(".sound strong")) == ["x = 3"]
  tab.click("Go on from the last good line")
  expect written_lines(tab) == ["2x=6", "x=62"]
}

test "a slip is pointed out in the step above a check, and not in the check" {
  tab = checking("-2x < 6\nx > -3\n0 > -3\nx < -3")
  expect tab.texts(css("li:nth-child(2) .highlight")) == [">"]
  expect tab.texts(css(".highlight")) == [">", "<"]
}

test "a check that starts with a number in brackets isn't a new question" {
  tab = checking("(1) x + 3 = 7\nx = 4\n(2) x - 1 = 8\nx = 9\n(9) - 1 = 8\n(3) -2x < 6\nx < -3")
  expect tab.texts(css(".report h2"))
    == ["Every line is right", "Every line is right", "The first faulty line is line 7"]
  expect tab.texts(css(".report:nth-child(2) .count")) == ["3", "4", "5"]
  expect tab.texts(css(".report:nth-child(2) li:last-child .finding")) == ["Check: true"]
}

test "a mistyped problem heads its own report, which isn't called right" {
  homework = "x + 1 = 3\nx = 2\n\n2(x + 3 = 14\n2x + 3 = 14\n2x = 11\nx = 11/2"
  tab = checking(homework)
  expect tab.texts(css(".report h2")) == ["Every line is right", "Line 4 can’t be checked"]
  expect tab.texts(css(".report + .report .count")) == ["4", "5", "6", "7"]
  expect tab.texts(css(".finding"))
    == ["The problem", "Follows", "Not checked", "Follows", "Follows"]
  expect tab.count(css(".report button")) == 0
  tab.type("Homework", homework.replace("2(x + 3", "2(x + 3)"))
  expect tab.texts(css(".report h2")) == ["Every line is right", "The first faulty line is line 5"]
}

test "a mistyped problem is named ahead of a fault, but a title isn't" {
  (first, heading, findings) = each(
    ("2(x + 3 = 14", "Line 1 can’t be checked", "Not checked"),
    ("Homework 4", "The first faulty line is line 4", "Note, The problem"),
  )
  tab = checking("{first}\n2x + 3 = 14\n2x = 11\nx = 5")
  expect tab.texts(css(".report h2")) == [heading]
  expect tab.texts(css(".finding")).join(", ") == "{findings}, Follows, Doesn’t follow"
}

test "a mistyped line isn't given to a question with its own number" {
  tab = checking("1. x + 1 = 3\nx = 2\n\n2 + 1 = 3)\n\n2. 3x = 9\nx = 3")
  expect tab.texts(css(".report h2")) == ["Line 4 can’t be checked", "Every line is right"]
  expect tab.texts(css(".report:first-child .count")) == ["1", "2", "4"]
}

test "steps and checks may run on" {
  homework = "2x + 3 = 7\n2x = 7 - 3 = 4\nx = 4/2 = 2\nCheck: 2(2) + 3 = 4 + 3 = 7"
  tab = checking(homework)
  expect tab.texts(css(".report h2")) == ["Every line is right"]
  expect tab.texts(css(".finding")) == ["The problem", "Follows", "Follows", "Check: true"]
  expect tab.texts(css(".written svg")) == ["2x+3=7", "2x=7−3=4", "x=42=2", "22+3=4+3=7"]
  tab.type("Homework", homework.replace("4 + 3", "5 + 3"))
  expect tab.texts(css(".report h2")) == ["Every step is right, but the check on line 4 is false"]
  expect tab.texts(css(".why")) == ["This comes to 7 = 8 = 7."]
}

test "a slip inside a run-on line is named, and the next step is compared with its ends" {
  tab = checking("2x + 3 = 7\n2x = 7 - 3 = 5\nx = 5/2")
  expect tab.texts(css(".report h2")) == ["The first faulty line is line 2"]
  expect tab.texts(css(".advice")) == ["Arithmetic slip. 7 − 3 isn’t 5."]
  expect tab.texts(css(".diagnosis .remark")) == [
    "Try x = 2. The line before gives 7 = 7, which is true. This line gives 4 = 4 = 5, which is false.",
  ]

  expect tab.texts(css(".finding"))
    == ["The problem", "Doesn’t follow", "Follows, but after a fault"]
  tab.type("Homework", "2x + 3 = 7\n2x = 7 + 3 = 10\nx = 5/2")
  expect tab.has_text(css("li:nth-child(2) .advice"), "Likely sign slip. It looks as if +3 crossed")
  tab.type("Homework", "2x + 3 = 7\n2x = 7 + 3 = 4\nx = 5/2")
  expect tab.texts(css(".report h2")) == ["The first faulty line is line 2"]
}

test "a slip that's made from a run-on line is pointed out in its ends" {
  tab = checking("2x + 3 = 7\n7 = 3 + 4 = 2x + 3\n7 + 3 = 2x")
  expect tab.texts(css(".highlight")) == ["+3", "+3"]
}

test "a problem can't run on" {
  tab = checking("2x + 3 = 7 = 4\n2x = 4\nx = 2")
  expect tab.texts(css(".report h2")) == ["Line 1 can’t be checked"]
  expect tab.is_visible("A problem can have only one =, <, >, <= or >=.")
}

test "the parts of a question are marked apart, and the solver is given a line's ends" {
  (first, second) = each(("1a)", "1b)"), ("a.", "b."))
  tab = checking("{first} 2x + 3 = 7\n2x = 7 - 3 = 4\n{second} 3x = 9\nx = 9/3 = 3")
  expect tab.texts(css(".report h2")) == ["Right so far, but not finished", "Every line is right"]
  tab.click("Go on from the last good line")
  expect written_lines(tab) == ["2x+3=7", "2x=4"]
}

test "a line that starts with = runs on from the one above, in a row of its own" {
  tab = checking("-2x < 6\n\nx > 6/(-2)\n\n= 3")
  expect tab.texts(css(".report h2")) == ["The first faulty line is line 5"]
  expect tab.attribute(css("li:nth-child(3) .written svg"), "aria-label") == "x > 6/(-2) = 3"
  expect tab.texts(css(".advice")) == ["Arithmetic slip. 6/(−2) isn’t 3."]
  tab.type("Homework", "-2x < 6\n\nx > 6/(-2)\n\n= -3")
  expect tab.texts(css(".report h2")) == ["Every line is right"]
  tab.type("Homework", "x = 4/2\nQ2\n= 2")
  expect tab.texts(css(".report h2"))
    == ["There’s no working to check yet", "Line 3 can’t be checked"]
  expect tab.has_text(css(".complaint"), "just above it, to run on from")
}

test "notes are shown in their rows, and aren't marked" {
  homework = "Name: Sam\nHomework 4\nQ1 Solve for x: 2x + 3 = 7\nSubtract 3 from both sides\n2x = 4\nTherefore, x = 2 (divide by 2) ✓"
  tab = checking(homework)
  expect tab.texts(css(".report h2")) == ["Every line is right"]
  expect tab.texts(css(".report .count")) == ["1", "2", "3", "4", "5", "6"]
  expect tab.texts(css(".finding")) == ["Note", "Note", "The problem", "Note", "Follows", "Follows"]
  expect tab.texts(css(".note")) == [
    "Name: Sam",
    "Homework 4",
    "Solve for x",
    "Subtract 3 from both sides",
    "Therefore",
    "divide by 2",
    "✓",
  ]

  expect tab.count(css(".report button")) == 0
  tab.type("Homework", homework.replace("2x = 4", "2x = 10 (subtract 3)"))
  expect tab.texts(css(".report h2")) == ["The first faulty line is line 5"]
  expect tab.texts(css(".report + .report li:first-child .highlight")) == ["+3"]
}

test "what may be a wrong conclusion is never taken for a note" {
  last = each("The answer is 3", "2x + 4", "x = 2 (or x = 3)", "1 < x < 3")
  tab = checking("2x + 3 = 7\n2x = 4\nx = 2\n{last}")
  expect tab.texts(css(".report h2")) == ["Line 4 can’t be checked"]
  expect tab.texts(css(".report .count")) == ["1", "2", "3", "4"]
}

test "steps that share a line get a row each, with that line's number" {
  tab = checking("3(x + 1) = 9 => 3x + 3 = 9 => 3x = 12, so x = 4")
  expect tab.texts(css(".report h2")) == ["The first faulty line is line 1"]
  expect tab.texts(css(".report .count")) == ["1", "1", "1", "1"]
  expect tab.texts(css(".finding"))
    == ["The problem", "Follows", "Doesn’t follow", "Follows, but after a fault"]
  tab.click("Go on from the last good line")
  expect written_lines(tab) == ["3x+1=9", "3x+3=9"]
}

test "an answer in words is marked, even after a comma or in brackets" {
  (last, heading) = each(
    ("3 = 5, no solution", "Every line is right"),
    ("3 = 5 (infinitely many solutions)", "The first faulty line is line 2"),
  )
  tab = checking("2x + 3 = 2x + 5\n{last}")
  expect tab.texts(css(".report h2")) == [heading]
  expect tab.texts(css(".report .count")) == ["1", "2", "2"]
}

const too_many_rows = "That’s more than 500 steps and notes. Paste a part at a time."

test "500 rows are marked, but with one more nothing is" {
  tab = checking("2x = 4 => 2x = 4 => 2x = 4 => x = 2\n".repeat(125))
  expect tab.texts(css(".report h2")) == ["Every line is right"]
  expect tab.count(css(".report li")) == 500 and not tab.is_visible(too_many_rows)
  tab.paste("Homework", "x = 2")
  expect tab.texts(role(:alert)) == [too_many_rows] and tab.count(css(".report")) == 0
}

test "the rows of all the problems count, notes too, but too many lines are named first" {
  tab = checking("Q1 2x = 4, 2x = 4, 2x = 4, x = 2\n".repeat(125) + "Well done")
  expect tab.texts(role(:alert)) == [too_many_rows]
  tab.click("Clear")
  tab.paste("Homework", "2x = 4, 2x = 4, x = 2\n".repeat(201))
  expect tab.texts(role(:alert)) == ["That’s more than 200 lines. Paste a part at a time."]
}

test "a rounded answer is typeset with ≈, and marked" {
  (last, shown) = each(
    ("x ≈ 0.33", "x≈0.33"),
    ("x ≈ 0.3", "x≈0.3"),
    ("x ~ 0.3333", "x≈0.3333"),
    ("x ≈ 0.33 (to 2 d.p.)", "x≈0.33"),
  )
  tab = checking("3x = 1\nx = 1/3\n{last}")
  expect tab.texts(css(".report h2")) == ["Every line is right"]
  expect tab.texts(css(".finding")) == ["The problem", "Follows", "Rounded correctly"]
  expect tab.texts(css("li:last-child .written svg")) == [shown]
}

test "a right rounding finishes its problem, and a wrong one is a faulty line" {
  tab = checking("3x = 2\nx ≈ 0.67")
  expect tab.texts(css(".report h2")) == ["Every line is right"]
  tab.type("Homework", "3x = 2\nx ≈ 0.66")
  expect tab.texts(css(".report h2")) == ["The first faulty line is line 2"]
  expect tab.texts(css(".finding")) == ["The problem", "Rounded wrongly"]
  expect tab.texts(css(".why")) == ["To 2 decimal places, the solution of the step before is 0.67."]
  tab.type("Homework", "3x < 2\nx ≈ 0.67")
  expect tab.texts(css(".why")) == ["The step before has no single solution to round."]
}

test "an exact answer and its rounding get a row each, with that line's number" {
  tab = checking("8x = -1\nx = -1/8 ≈ -0.13")
  expect tab.texts(css(".report h2")) == ["Every line is right"]
  expect tab.texts(css(".report .count")) == ["1", "2", "2"]
  expect tab.texts(css(".written svg")) == ["8x=−1", "x=−18", "x≈−0.13"]
  tab.type("Homework", "8x = -1\nx = -1/8 ≈ -0.12")
  expect tab.texts(css(".report h2")) == ["The first faulty line is line 2"]
  expect tab.texts(css(".finding")) == ["The problem", "Follows", "Rounded wrongly"]
  expect tab.texts(css("li:last-child .why"))
    == ["To 2 decimal places, the solution of the step before is −0.13."]
}

test "the places that were written count, even if they're zeros" {
  tab = checking("200x = 201\nx ≈ 1.01\nx ≈ 1.0\nx ≈ 1\nx ≈ 1.00")
  right = "Rounded correctly"
  expect tab.texts(css(".finding")) == ["The problem", right, right, right, "Rounded wrongly"]
  expect tab.texts(css(".written svg")) == ["200x=201", "x≈1.01", "x≈1.0", "x≈1", "x≈1.00"]
  expect tab.texts(css(".why")) == ["To 2 decimal places, the solution of the step before is 1.01."]
}

test "a rounding is judged from the step before, even if that's faulty, but not if it's mistyped" {
  tab = checking("3x + 1 = 3\n3x = 4\nx ≈ 1.33")
  expect tab.texts(css(".report h2")) == ["The first faulty line is line 2"]
  expect tab.texts(css(".finding")) == ["The problem", "Doesn’t follow", "Rounded correctly"]
  tab.type("Homework", "3x + = 3\nx ≈ 1.33")
  expect tab.texts(css(".finding")) == ["Not checked"]
  expect tab.texts(css(".written svg")) == ["x≈1.33"]
}

test "a gap after a rounded answer starts a new problem" {
  tab = checking("3x = 1\nx ≈ 0.33\n\n2x = 8\nx = 4")
  expect tab.texts(css(".report h2")) == ["Every line is right", "Every line is right"]
}

test "other uses of ≈ can't be checked" {
  tab = checking("3x = 1\n{each("2x ≈ 0.67", "x ≈ 1/3")}")
  expect tab.texts(css(".report h2")) == ["Line 2 can’t be checked"]
}

test "a check may write the problem out again" {
  homework = "2x + 3 = 7\n2x = 4\nx = 2\n\nCheck:\n2x + 3 = 7\n2(2) + 3 = 7\n7 = 7"
  unspaced = homework.replace("\n\n", "\n")
  tab = checking(homework)
  expect tab.texts(css(".report .count")) == ["1", "2", "3", "6", "7", "8"]
  for text in [
    homework,
    unspaced,
    unspaced.replace("\n", "\n\n"),
    homework.replace("Check:\n2x + 3 = 7", "Check: 2x+3=7"),
  ] {
    tab.type("Homework", text)
    expect tab.texts(css(".report h2")) == ["Every line is right"]
    expect tab.texts(css(".finding"))
      == ["The problem", "Follows", "Follows", "The problem again", "Check: true", "Check: true"]
    expect tab.texts(css("li:nth-child(4) .written svg")) == ["2x+3=7"]
  }
}

test "the problem written out again hides no fault, and takes in no other problem" {
  tab = checking("2x + 3 = 7\n2x = 10\nx = 5\nCheck:\n2x + 3 = 7\n2(5) + 3 = 7")
  expect tab.texts(css(".report h2")) == ["The first faulty line is line 2"]
  expect tab.texts(css(".finding"))[3..] == ["The problem again", "Check: false"]
  tab.type("Homework", "2x = 4\nx = 2\nCheck:\n\n3x = 9\nx = 3")
  expect tab.texts(css(".report h2")) == ["Every line is right", "Every line is right"]
}

const next_question = "\n\n2x = 3\nx = 1.5"

test "the places that an answer is rounded to are a note" {
  tab = checking("3x = 2")
  for (answer, note) in [
    ("x ≈ 0.67", "2 d.p."),
    ("x = 2/3 ≈ 0.67", "2dp"),
    ("x ≈ 0.7", "1 decimal place"),
  ] {
    tab.type("Homework", "3x = 2\n{answer} ({note}){next_question}")
    expect tab.texts(css(".report h2")) == ["Every line is right", "Every line is right"]
    expect tab.texts(css(".note")) == [note]
  }

  tab.type("Homework", "3x = 2\nx ≈ 0.66 (2 d.p.){next_question}")
  expect tab.texts(css(".report:first-child .finding")) == ["The problem", "Rounded wrongly"]
}

test "a right rounding that's written with = is faulty, and its hint says to write ≈" {
  tab = checking("3x = 2\nx = 0.67{each("", " (2 d.p.)")}{next_question}")
  expect tab.texts(css(".report:first-child .finding")) == ["The problem", "Doesn’t follow"]
  expect tab.has_text(css(".advice"), "write x ≈ 0.67")
  tab.type("Homework", "3x = 2\nx = 0.66{next_question}")
  expect tab.texts(css(".advice")) is [advice] and not advice.contains("≈")
}

test "an answer that can't be read ends its problem, and can be checked" {
  tab = checking("{each("2x = 4\nx = 2 cm", "3x > 2\nx > 2/3 ≈ 0.67")}{next_question}")
  expect tab.texts(css(".report h2")) == ["Line 2 can’t be checked", "Every line is right"]
  tab.type("Homework", "2x = 4\nx = 2 cm\n2(2) = 4")
  expect tab.texts(css(".report h2")) == ["Line 2 can’t be checked"]
  expect tab.texts(css(".finding")) == ["The problem", "Check: true"]
}

test "questions can be numbered as a textbook numbers them" {
  tab = checking("3x = 9")
  for (first, second) in [
    ("(i) ", "(ii) "),
    ("h) ", "i) "),
    ("A) ", "B) "),
    ("iv) ", "v) "),
    ("1(a) ", "1(b) "),
    ("1. (a) ", "(b) "),
    ("Question 1a\n", "Question 1b\n"),
  ] {
    tab.type("Homework", "{first}3x = 9\nx = 3\n\n{second}4x = 4\nx = 1")
    expect tab.texts(css(".report h2")) == ["Every line is right", "Every line is right"]
    expect tab.texts(css(".written svg")) == ["3x=9", "x=3", "4x=4", "x=1"]
  }
}

test "what could be the unknown isn't taken for numbering" {
  tab = checking("3x = 9")
  for homework in ["2(a) + 1 = 7\na = 3", "(i) + 1 = 7\ni = 6", "Problem 2a + 1 = 7\na = 3"] {
    tab.type("Homework", homework)
    expect tab.texts(css(".report h2")) == ["Every line is right"]
  }
}
