import test_tabs { css, open_tab, wait }
import ./views/helpers { solving, written_lines }

with test_tabs

test "the working names every move, and shows the lines that have been reached" {
  tab = open_tab("/")
  tab.type("Equation or inequality", "2(n + 1) = 8")
  tab.click("Solve")
  expect tab.texts(css(".notebook .name")) == [
    "The problem", "Expand the bracket", "Gather the numbers", "Combine like terms", "Divide by 2",
    "Simplify",
  ]

  tab.click(css(".notebook li:nth-child(3) button"))
  expect tab.texts(css(".notebook svg")) == ["2n+1=8", "2n+2=8", "2n=8−2"]
}

test "a problem that can't be read is explained until it's edited, and the working stays" {
  tab = open_tab("/")
  before = tab.texts(css(".notebook svg"))
  tab.type("Equation or inequality", "2 − 3(x + 1 = 8")
  tab.click("Solve")
  expect tab.is_visible("This bracket is never closed.")
  expect tab.texts(css("mark")) == ["("]
  expect tab.texts(css(".notebook svg")) == before

  tab.type("Equation or inequality", "")
  expect tab.count(css(".complaint")) == 0
  tab.click("Solve")
  expect tab.is_visible("Type an equation or an inequality, such as 2(x + 1) = 7.")
}

test "the address holds the problem" {
  first = solving("(x + 1)/2 ≤ 3")
  second = open_tab(first.address())
  expect second.value("Equation or inequality") == "(x + 1)/2 ≤ 3"
  expect second.texts(css(".sound strong")) == ["x ≤ 5"]
  second.visit("/?problem=x%2F0%3D1")
  expect second.is_visible("This divides by zero.")
}
