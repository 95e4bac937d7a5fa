import test_tabs { becomes_true, css, open_tab, wait }
import ./helpers { move_name, solving, written_lines }

with test_tabs

test "the page opens on the first move of an example, and waits there" {
  tab = open_tab("/")
  wait(10s)
  expect move_name(tab) == "Expand the bracket" and tab.is_visible("Line 2 of 10")
  expect tab.texts(css(".scene .before")) == ["3x−2+4=x2+8"]
  expect tab.texts(css(".arrival")) == ["3x", "−6", "+4", "=", "x2", "+8"]
  expect tab.texts(css(".tag")) == ["×3", "×3"]
}

test "a problem plays through to its answer, and Play then starts it over" {
  tab = solving("2x + 1 = 8")
  wait(20s)
  expect written_lines(tab) == ["2x+1=8", "2x=8−1", "2x=7", "2x2=72", "x=72"]
  expect tab.is_visible("Solved") and tab.is_disabled("Next move")
  tab.click("Play")
  expect move_name(tab) == "The problem" and tab.is_disabled("Back")
}

test "pausing or stepping stops the playing" {
  tab = solving("2x + 1 = 8")
  wait(2s)
  tab.click(each("Pause", "Back", "Next move", "Replay"))
  reached = written_lines(tab)
  wait(20s)
  expect written_lines(tab) == reached and tab.is_visible("Play")
}

test "a new problem interrupts a move, and starts from its own first line" {
  tab = solving("2x + 1 = 8")
  wait(2s)
  tab.click("Impossible?")
  wait(1s)
  expect written_lines(tab) == ["2x+3=2x+5"]
  wait(20s)
  expect written_lines(tab).last() == "No solution"
  expect tab.is_visible("The unknown has gone, and 6 = 5 is false whatever x is.")
}

test "dividing by a negative is shown reversing the inequality" {
  tab = solving("-2x <= 6")
  tab.click("Next move")
  wait(2s)
  expect move_name(tab) == "Divide by −2 and reverse"
  expect tab.has_text(css(".caption p"), "so ≤ becomes ≥.")
  expect tab.texts(css(".tone-relation .arrival")) == ["≥"]
}

test "a term travels to its place, unless the student prefers less motion" {
  tab = solving("x + 5 = 8")
  (mover, at_rest) = (css(".tone-number .arrival"), "translate(0.0 0.0)")
  tab.click("Next move")
  expect tab.attribute(mover, "transform") != at_rest
  wait(2s)
  expect tab.attribute(mover, "transform") == at_rest
  tab.set_reduced_motion(true)
  tab.click("Replay")
  expect tab.attribute(mover, "transform") == at_rest
}

test "the arrow keys step, except in a field" {
  tab = solving("2x + 1 = 8")
  tab.press("right")
  tab.press("right")
  tab.press("left")
  tab.press_in("Equation or inequality", "right")
  expect written_lines(tab) == ["2x+1=8", "2x=8−1"]
}

test "a problem that's already an answer has nothing to play" {
  tab = solving("x = 2")
  expect tab.is_visible("Solved") and tab.is_disabled("Play") and tab.is_disabled("Next move")
}

test "the arrow keys scroll a long line's picture without leaving its move" {
  tab = solving("{"12(x + 345) - ".repeat(9)}x = 9")
  tab.click("Pause")
  start = tab.bounding_box(css(".scene")).x
  tab.press_in("Always true?", "tab")
  tab.press("right")
  expect becomes_true(10s, () => tab.bounding_box(css(".scene")).x < start)
  expect move_name(tab) == "The problem"
}

test "an arrow key steps just when what has the focus has no use for it" {
  set_time_limit(120s)
  tab = solving("{"12(x + 345) - ".repeat(9)}x = 9")
  tab.click("Pause")
  tab.focus("Solve a problem")
  for _ in 0..18 {
    has_own_use = tab.count(css("input:focus, [role=tab]:focus")) == 1
      or tab.overflows_horizontally(css(":focus"))
    tab.press("right")
    expect tab.is_visible("Line 2 of 15") == not has_own_use
    tab.press("left")
    tab.press("tab")
  }
}
