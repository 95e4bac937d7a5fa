import test_tabs { BrowserTab, css }
import ./helpers { solving }

with test_tabs

fn coordinate(tab: BrowserTab, target: Str, name: Str) -> F64 {
  tab.attribute(target, name)?.to_float() else panic("{target} has no {name}")
}

fn tick(tab: BrowserTab, label: Str) -> F64 { coordinate(tab, css(".tick", text: label), "x") }

test "an equation's solution is a dot in the right place" {
  tab = solving("2x = 7")
  expect tab.texts(css(".sound strong")) == ["x = 7/2"] and tab.texts(css(".value")) == ["7/2"]
  halfway = (tick(tab, "3") + tick(tab, "4")) / 2.0
  expect (coordinate(tab, css(".sound circle"), "cx") - halfway).abs() < 0.01
  expect tab.count(css(".ray, .hollow")) == 0
}

test "an inequality's ray goes the right way, from a hollow or solid dot" {
  (problem, answer, goes_right, hollow_dots) = each(
    ("-2x < 6", "x > −3", true, 1),
    ("-2x <= 6", "x ≥ −3", true, 0),
    ("-2x > 6", "x < −3", false, 1),
    ("-2x >= 6", "x ≤ −3", false, 0),
  )

  tab = solving(problem)
  expect tab.texts(css(".sound strong")) == [answer]
  expect coordinate(tab, css(".ray"), "x1") == tick(tab, "−3")
  expect (coordinate(tab, css(".ray"), "x2") > tick(tab, "−3")) == goes_right
  expect tab.count(css(".hollow")) == hollow_dots
}

test "no solution and every solution are named, and drawn" {
  (problem, answer, rays) =
    each(("x + 1 < x", "No solution", 0), ("x + 1 > x", "Every number is a solution", 2))
  tab = solving(problem)
  expect tab.texts(css(".sound strong")) == [answer]
  expect tab.count(css(".ray")) == rays and tab.count(css(".sound circle")) == 0
}

test "the picture is put into words" {
  (problem, words) = each(
    ("2x = 7", "Just one number works."),
    ("2x < 7", "Every number less than 7/2 works. The hollow dot leaves 7/2 out."),
    ("-x <= 3", "Every number greater than or equal to −3 works. The solid dot counts −3 in."),
    ("x < x", "Nothing is marked, since no number makes it true."),
    ("x <= x", "The whole line is marked, since any number makes it true."),
  )

  expect solving(problem).is_visible(words)
}

test "a refused line's solutions are drawn on the same scale as the true ones" {
  tab = solving("x + 5 = 20")
  tab.type("Your next line", "x = 25")
  tab.click("Check")
  for (figure, value) in [(".sound", "15"), (".faulty", "25")] {
    expect coordinate(tab, css("{figure} circle"), "cx")
      == coordinate(tab, css(".sound .tick", text: value), "x")
  }
}
