// The examples in README.md.
import test_tabs { css }
import ./views/helpers { checking, move_name, solving, written_lines }

with test_tabs

test "the example of solving runs as shown" {
  tab = solving("2(x + 1) = 8")
  tab.click(css(".notebook li:last-child button"))
  expect written_lines(tab) == ["2x+1=8", "2x+2=8", "2x=8−2", "2x=6", "2x2=62", "x=3"]
  expect tab.texts(css(".notebook .name")) == [
    "The problem", "Expand the bracket", "Gather the numbers", "Combine like terms", "Divide by 2",
    "Simplify",
  ]

  tab.click(css(".notebook li:first-child button"))
  tab.type("Your next line", "2x + 1 = 8")
  tab.click("Check")
  expect tab.has_text(css(".advice"), "Likely slip") and tab.has_text(css(".diagnosis"), "Try x =")
  tab.type("Your next line", "x + 1 = 4")
  tab.click("Check")
  expect written_lines(tab) == ["2x+1=8", "x+1=4"] and move_name(tab) == "Your line"
}

const homework = """
  1. 3(x - 1) = 9
  3x - 3 = 9 (expand)
  3x = 6
  x = 2

  2. 3y + 1 = 3
  3y = 3 - 1 = 2
  y = 2/3 ≈ 0.67
  Check: 3(2/3) + 1 = 3
  """

test "the example of homework runs as shown" {
  tab = checking(homework)
  expect tab.texts(css(".report h2")) == ["The first faulty line is line 3", "Every line is right"]
  expect tab.has_text(css(".advice"), "−3 crossed to the other side without changing sign")
  tab.click("Go on from the last good line")
  expect written_lines(tab) == ["3x−1=9", "3x−3=9"]
}
