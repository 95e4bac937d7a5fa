import test_tabs { css, open_tab, wait }
import ./views/helpers { solving, written_lines }

with test_tabs

test "the working names every move, and shows the lines that have been reached" {
  tab = open_tab("/")
  tab.type("Equation or inequality", "2(n + 1) = 8")
  tab.click("Solve")
  expect tab.texts(css(".notebook .name")) == [
    "The problem", "Expand the bracket", "Gather the numbers", "Combine like terms", "Divide by 2",
    "Simplify",
  ]

  tab.click(css(".notebook li:nth-child(3) button"))
  expect tab.texts(css(".notebook svg")) == ["2n+1=8", "2n+2=8", "2n=8−2"]
}

test "a problem that can't be read is explained until it's edited, and the working stays" {
  tab = open_tab("/")
  before = tab.texts(css(".notebook svg"))
  tab.type("Equation or inequality", "2 − 3(x + 1 = 8")
  tab.click("Solve")
  expect tab.is_visible("This bracket is never closed.")
  expect tab.texts(css("mark")) == ["("]
  expect tab.texts(css(".notebook svg")) == before

  tab.type("Equation or inequality", "")
  expect tab.count(css(".complaint")) == 0
  tab.click("Solve")
  expect tab.is_visible("Type an equation or an inequality, such as 2(x + 1) = 7.")
}

test "the address holds the problem" {
  first = solving("(x + 1)/2 ≤ 3")
  second = open_tab(first.address())
  expect second.value("Equation or inequality") == "(x + 1)/2 ≤ 3"
  expect second.texts(css(".sound strong")) == ["x ≤ 5"]
  second.visit("/?problem=x%2F0%3D1")
  expect second.is_visible("This divides by zero.")
}

test "a refusal is brought into view, and long lines don't widen a phone's page" {
  tab = solving("{"12(x + 345) - ".repeat(8)}x = {"9".repeat(40)}")
  tab.resize(390, 700)
  tab.click("Next move")
  tab.type("Your next line", "x = 1")
  tab.press("enter")
  wait(2s)
  diagnosis = tab.bounding_box(css(".diagnosis"))
  expect diagnosis.y + diagnosis.height <= 700.0
  expect not tab.overflows_horizontally(css("html"))
}

test "each example ends at its answer" {
  (example, last_line, answer) = each(
    ("Brackets", "x=4", "x = 4"),
    ("Fractions", "x=3", "x = 3"),
    ("An inequality", "x<−3", "x < −3"),
    ("Decimals", "x≤72", "x ≤ 7/2"),
    ("Impossible?", "No solution", "No solution"),
    ("Always true?", "Every number is a solution", "Every number is a solution"),
  )

  tab = open_tab("/")
  tab.click(example)
  tab.click(css(".notebook li:last-child button"))
  expect written_lines(tab).last() == last_line and tab.texts(css(".sound strong")) == [answer]
}

test "random use never breaks the page" {
  set_time_limit(120s)
  open_tab("/").run_random_steps(80)
}
