// The field, its buttons and its limits. How homework is marked is tested in homework/, by subject.
import test_tabs { css, open_tab, role, wait }
import ./helpers { checking, move_name, solving }

with test_tabs

test "too much homework, or none, gets a sentence" {
  tab = checking("x = 1\n".repeat(201))
  expect tab.is_visible("That’s more than 200 lines. Paste a part at a time.")
  tab.click("Clear")
  expect tab.is_visible("Your lines will be checked here as you type.")
    and tab.is_focused("Homework")
  tab.click("Show a sample")
  expect tab.count(css(".report")) == 3
}

const too_many_rows = "That’s more than 500 steps and notes. Paste a part at a time."

test "500 rows are marked, but with one more nothing is" {
  tab = checking("2x = 4 => 2x = 4 => 2x = 4 => x = 2\n".repeat(125))
  expect tab.texts(css(".report h2")) == ["Every line is right"]
  expect tab.count(css(".report li")) == 500 and not tab.is_visible(too_many_rows)
  tab.paste("Homework", "x = 2")
  expect tab.texts(role(:alert)) == [too_many_rows] and tab.count(css(".report")) == 0
}

test "the rows of all the problems count, notes too, but too many lines are named first" {
  tab = checking("Q1 2x = 4, 2x = 4, 2x = 4, x = 2\n".repeat(125) + "Well done")
  expect tab.texts(role(:alert)) == [too_many_rows]
  tab.click("Clear")
  tab.paste("Homework", "2x = 4, 2x = 4, x = 2\n".repeat(201))
  expect tab.texts(role(:alert)) == ["That’s more than 200 lines. Paste a part at a time."]
}

test "homework that was cleared by mistake can be brought back" {
  tab = checking("2x = 4\nx = 2")
  tab.click("Clear")
  tab.click("Undo")
  expect tab.value("Homework") == "2x = 4\nx = 2" and tab.is_focused("Homework")
  expect not tab.is_visible("Undo")
}

test "each Undo brings back one cleared text, the latest first, above the student's own" {
  is_cleared_twice = each(true, false)
  tab = checking("5x = 35\nx = 7")
  tab.click("Clear")
  tab.type("Homework", "3")
  if is_cleared_twice {
    tab.click("Clear")
    tab.click("Undo")
    expect tab.value("Homework") == "3"
  }

  expect tab.is_visible("Undo")
  tab.click("Undo")
  expect tab.value("Homework") == "5x = 35\nx = 7\n\n3" and not tab.is_visible("Undo")
}

test "no run of the buttons that replace the text loses the student's own" {
  tab = checking("2x = 4\nx = 2")
  for presses in 1..=4 {
    for _ in 0..presses { tab.click(css(".sheet header button:last-child")) }
    tab.click("Solve a problem")
    tab.click("Check homework")
    tab.click("Undo")
    expect tab.value("Homework") == "2x = 4\nx = 2"
  }
}

test "a tab that was left open doesn't write over newer homework" {
  first = checking("2x = 4")
  second = open_tab("/")
  first.type("Homework", "2x = 4\nx = 2")
  second.click("Check homework")
  second.press_in("Homework", "0")
  first.reload()
  first.click("Check homework")
  expect first.value("Homework") == "2x = 4\nx = 20"
}

type Turn = write | reload

test "tabs that take turns at the homework keep all of it, whichever turn follows which" {
  set_time_limit(120s)
  turns = [(0, Turn.write), (1, Turn.write), (0, Turn.reload), (1, Turn.reload)]
  earlier = turns[each(0..4)]
  tabs = [checking("x = 1"), open_tab("/")]
  tabs[1].click("Check homework")
  var expected = "x = 1"
  for (which, turn) in turns.flat_map(later => [earlier, later]) {
    tab = tabs[which]
    match turn {
      :write => {
        tab.type("Homework", "{tab.value("Homework")}{which}")
        expected.add("{which}")
      }
      :reload => {
        tab.reload()
        tab.click("Check homework")
      }
    }

    expect tabs.map(it => it.value("Homework")) == [expected, expected]
  }
}

test "the solver keeps its place while homework is checked, even by the arrow keys" {
  tab = solving("2x + 1 = 7")
  tab.press_in("Solve a problem", "right")
  wait(10s)
  tab.press("right")
  expect move_name(tab) == "The problem"
}
