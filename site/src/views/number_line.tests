import test_tabs { BrowserTab, css }
import ./helpers { solving }

with test_tabs

fn coordinate(tab: BrowserTab, target: Str, name: Str) -> F64 {
  tab.attribute(target, name)?.to_float() else panic("{target} has no {name}")
}

fn tick(tab: BrowserTab, label: Str) -> F64 { coordinate(tab, css(".tick", text: label), "x") }

test "an equation's solution is a dot in the right place" {
  tab = solving("2x = 7")
  expect tab.texts(css(".sound strong")) == ["x = 7/2"] and tab.texts(css(".value")) == ["7/2"]
  halfway = (tick(tab, "3") + tick(tab, "4")) / 2.0
  expect (coordinate(tab, css(".sound circle"), "cx") - halfway).abs() < 0.01
  expect tab.count(css(".ray, .hollow")) == 0
}

test "an inequality's ray goes the right way, from a hollow or solid dot" {
  (problem, answer, goes_right, hollow_dots) = each(
    ("-2x < 6", "x > −3", true, 1),
    ("-2x <= 6", "x ≥ −3", true, 0),
    ("-2x > 6", "x < −3", false, 1),
    ("-2x >= 6", "x ≤ −3", false, 0),
  )

  tab = solving(problem)
  expect tab.texts(css(".sound strong")) == [answer]
  expect coordinate(tab, css(".ray"), "x1") == tick(tab, "−3")
  expect (coordinate(tab, css(".ray"), "x2") > tick(tab, "−3")) == goes_right
  expect tab.count(css(".hollow")) == hollow_dots
}

test "no solution and every solution are named, and drawn" {
  (problem, answer, rays) =
    each(("x + 1 < x", "No solution", 0), ("x + 1 > x", "Every number is a solution", 2))
  tab = solving(problem)
  expect tab.texts(css(".sound strong")) == [answer]
  expect tab.count(css(".ray")) == rays and tab.count(css(".sound circle")) == 0
}
