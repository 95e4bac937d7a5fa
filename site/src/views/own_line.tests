import test_tabs { BrowserTab, css, wait }
import ../checking/splitting { split_problems }
import ./helpers { move_name, solving, written_lines }

with test_tabs

fn offer(tab: BrowserTab, text: Str) {
  tab.type("Your next line", text)
  tab.press_in("Your next line", "enter")
}

test "a student steps back and writes a line, and the method resumes from it" {
  tab = solving("2(x + 3) = 10")
  tab.click("Next move")
  tab.click("Back")
  expect tab.is_visible("Or write line 2 yourself")
  offer(tab, "x + 3 = 5")
  expect move_name(tab) == "Your line" and tab.value("Your next line") == ""
  expect tab.texts(css(".arrival")) == ["x+3=5"] and tab.texts(css(".tag")) == ["same solutions"]

  // Pressing Enter twice doesn't add the line twice.
  tab.press("enter")
  tab.click("Play")
  wait(20s)
  expect written_lines(tab) == ["2x+3=10", "x+3=5", "x=5−3", "x=2"]
}

test "a line with other solutions is refused, with the slip and a number that shows it" {
  tab = solving("-2x < 6")
  offer(tab, "x < -3")
  expect written_lines(tab) == ["−2x<6"] and tab.value("Your next line") == "x < -3"
  expect tab.has_text(css(".advice"), "Likely sign slip. The inequality points the wrong way.")
  expect tab.texts(css(".diagnosis .remark")) == [
    "Try x = −4. The line before gives 8 < 6, which is false. This line gives −4 < −3, which is true.",
  ]

  expect tab.texts(css(".number-line strong")) == ["x > −3", "x < −3"]
  expect tab.texts(css(".highlight")) == ["<", "<"]

  offer(tab, "x > -3")
  expect tab.is_visible("Solved") and tab.count(css(".diagnosis, .faulty")) == 0
  tab.click("Work it yourself from the start")
  expect move_name(tab) == "The problem" and tab.is_focused("Your next line")
}

test "a rounded answer is refused if it's written with =" {
  tab = solving("3x = 1")
  offer(tab, "x = 0.333")
  expect tab.has_text(css(".advice"), "The solutions have changed.")
  expect tab.has_text(css(".diagnosis"), "This line gives 1/3 = 333/1000, which is false.")
}

test "an answer can be given in words, if it's the right one" {
  tab = solving("x + 1 = x")
  offer(tab, "all real numbers")
  expect tab.has_text(
    css(".diagnosis"),
    "gives 1 = 0, which is false. This line says that it works.",
  )
  offer(tab, "no solution")
  expect written_lines(tab) == ["x+1=x", "No solution"] and tab.is_visible("Solved")
}

test "a line in another letter is refused" {
  tab = solving("2n = 6")
  offer(tab, "x = 3")
  expect tab.is_visible("Use just one letter. The unknown here is n.")
}

test "a refusal goes when the line before changes, but what was typed stays" {
  tab = solving("2x + 1 = 7")
  offer(tab, "2x = 8")
  expect tab.count(css(".diagnosis, .faulty")) == 2
  tab.click("Next move")
  expect tab.count(css(".diagnosis, .faulty")) == 0 and tab.value("Your next line") == "2x = 8"
  tab.click("Fractions")
  expect tab.value("Your next line") == ""
}

test "the method waits while a student is typing, and shows how the line reads" {
  tab = solving("2x + 1 = 7")
  tab.type("Your next line", "2x <= 6")
  wait(10s)
  expect move_name(tab) == "The problem" and tab.texts(css(".preview svg")) == ["2x≤6"]
}

test "a line that's checked while the method plays keeps its refusal" {
  tab = solving("2(x + 3) = 10")
  tab.type("Your next line", "x + 3 = 6")
  tab.click("Play")
  tab.click("Check")
  wait(5s)
  expect tab.count(css(".diagnosis")) == 1
}

test "the answer to Check stays until the student acts, whatever was pressed before it" {
  tab = solving("2(x + 3) = 10")
  tab.click("Next move")
  tab.type("Your next line", each("x + 3 = 5", "x + 3 = 6", "x +"))
  tab.click(each("Play", "Back", "Next move", "Replay"))
  tab.click("Check")
  shown = (written_lines(tab), tab.texts(css(".own-line")))
  wait(10s)
  expect (written_lines(tab), tab.texts(css(".own-line"))) == shown
}

test "a line may run on, and is taken for its ends if both it and they follow" {
  tab = solving("2x + 3 = 7")
  offer(tab, "2x = 7 + 3 = 4")
  expect written_lines(tab) == ["2x+3=7"]
  expect tab.texts(css(".advice")) == ["Arithmetic slip. 7 + 3 isn’t 4."]
  expect tab.texts(css(".highlight")) == ["7+3", "4"]
  expect tab.texts(css(".faulty strong")) == ["No solution"]

  offer(tab, "4 = 2x = 4")
  expect written_lines(tab) == ["2x+3=7"]
  expect tab.texts(css(".diagnosis .remark")) == [
    "Try x = 0. The line before gives 3 = 7, which is false. This line gives 4 = 0 = 4, which is false. But joining its first and last sides gives 4 = 4, which is true.",
  ]

  expect tab.texts(css(".faulty strong")) == ["Every number is a solution"]

  tab.type("Your next line", "2x = 7 - 3 = 4")
  expect tab.texts(css(".preview svg")) == ["2x=7−3=4"]
  tab.press_in("Your next line", "enter")
  expect written_lines(tab) == ["2x+3=7", "2x=4"]
  tab.click("Next move")
  expect move_name(tab) == "Divide by 2"
}

test "a rounded answer is judged, and the working stays as it was" {
  tab = solving("3x = 2")
  offer(tab, "x ≈ 0.66")
  expect tab.texts(css(".rounding"))
    == ["Rounded wrongly. To 2 decimal places, the solution of the step before is 0.67."]
  expect tab.attribute("Your next line", "aria-invalid") == "true"

  tab.type("Your next line", "x ~ 0.67")
  expect tab.count(css(".rounding")) == 0 and tab.texts(css(".preview svg")) == ["x≈0.67"]
  tab.press_in("Your next line", "enter")
  expect tab.texts(css(".rounding strong")) == ["Rounded correctly."]
  expect tab.attribute("Your next line", "aria-invalid") == "false"
  expect written_lines(tab) == ["3x=2"] and move_name(tab) == "The problem"
}

test "a decimal is told to use ≈, but a rounded answer can't have a note" {
  tab = solving("3x = 2")
  tab.type("Your next line", "x = 0.67")
  expect tab.texts(css(".preview svg")) == ["x=0.67"]
  tab.click("Check")
  expect tab.has_text(css(".advice"), "write x ≈ 0.67") and written_lines(tab) == ["3x=2"]

  tab.type("Your next line", "x ≈ 0.67 (2 d.p.)")
  expect tab.count(css(".preview")) == 0
  tab.click("Check")
  expect tab.texts(css(".complaint mark")) == ["≈"] and written_lines(tab) == ["3x=2"]
}

test "only a single solution, in the problem's letter, can be rounded" {
  tab = solving("3n < 2")
  offer(tab, "n ≈ 0.67")
  expect tab.texts(css(".rounding"))
    == ["Rounded wrongly. The step before has no single solution to round."]
  offer(tab, "x ≈ 0.67")
  expect tab.is_visible("Use just one letter. The unknown here is n.")
}

const one_at_a_time = "Write one step at a time."

test "several steps on one line aren't judged" {
  (problem, line) = each(
    ("2x + 3 = 7", "2x = 4 => x = 2"),
    ("2x + 3 = 7", "2x = 4, so x = 2"),
    ("2x + 3 = 7", "2x = 5 -> x = 5/2"),
    ("3x = 1", "x = 1/3 ≈ 0.33"),
  )
  tab = solving(problem)
  offer(tab, line)
  expect tab.texts(css(".own-line [role=alert]")) == [one_at_a_time]
  expect written_lines(tab) == [problem.replace(" ", "")] and tab.value("Your next line") == line
  expect tab.count(css(".faulty")) == 0
}

test "a => with no step after it is still ≥" {
  tab = solving("2x + 3 >= 7")
  offer(tab, "2x => 4")
  expect written_lines(tab) == ["2x+3≥7", "2x≥4"]
}

const steps: List<Str> = ["2x = 4", "x => 2 (halve)", "no solution", "x ~ 2", "x = 2 ≈ 2.0", "2"]

test "a line is held back, with no preview, just when Homework would cut it" {
  set_time_limit(120s)
  separator = each(" => ", "→", " so ", ", ", " = ")
  tab = solving("3x = 1")
  for first in steps {
    for second in steps {
      line = "{first}{separator}{second}"
      is_cut = split_problems(line).sum(problem => problem.rows.size) > 1
      tab.type("Your next line", line)
      expect not is_cut or tab.count(css(".preview")) == 0
      tab.press_in("Your next line", "enter")
      expect tab.is_visible(one_at_a_time) == is_cut and written_lines(tab) == ["3x=1"]
    }
  }
}
