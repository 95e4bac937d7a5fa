import test_tabs { BrowserTab, css }
import ./helpers { solving }

with test_tabs

fn coordinate(tab: BrowserTab, target: Str, name: Str) -> F64 {
  tab.attribute(target, name)?.to_float() else panic("{target} has no {name}")
}

fn tick(tab: BrowserTab, label: Str) -> F64 { coordinate(tab, css(".tick", text: label), "x") }

test "an equation's solution is a dot in the right place" {
  tab = solving("2x = 7")
  expect tab.texts(css(".sound strong")) == ["x = 7/2"] and tab.texts(css(".value")) == ["7/2"]
  halfway = (tick(tab, "3") + tick(tab, "4")) / 2.0
  expect (coordinate(tab, css(".sound circle"), "cx") - halfway).abs() < 0.01
  expect tab.count(css(".ray, .hollow")) == 0
}

test "an inequality's ray goes the right way, from a hollow or solid dot" {
  (problem, answer, goes_right, hollow_dots) = each(
    ("-2x < 6", "x > −3", true, 1),
    ("-2x <= 6", "x ≥ −3", true, 0),
    ("-2x > 6", "x < −3", false, 1),
    ("-2x >= 6", "x ≤ −3", false, 0),
  )

  tab = solving(problem)
  expect tab.texts(css(".sound strong")) == [answer]
  expect coordinate(tab, css(".ray"), "x1") == tick(tab, "−3")
  expect (coordinate(tab, css(".ray"), "x2") > tick(tab, "−3")) == goes_right
  expect tab.count(css(".hollow")) == hollow_dots
}

test "no solution and every solution are named, and drawn" {
  (problem, answer, rays) =
    each(("x + 1 < x", "No solution", 0), ("x + 1 > x", "Every number is a solution", 2))
  tab = solving(problem)
  expect tab.texts(css(".sound strong")) == [answer]
  expect tab.count(css(".ray")) == rays and tab.count(css(".sound circle")) == 0
}

test "the picture is put into words" {
  (problem, words) = each(
    ("2x = 7", "Just one number works."),
    ("2x < 7", "Every number less than 7/2 works. The hollow dot leaves 7/2 out."),
    ("-x <= 3", "Every number greater than or equal to −3 works. The solid dot counts −3 in."),
    ("x < x", "Nothing is marked, since no number makes it true."),
    ("x <= x", "The whole line is marked, since any number makes it true."),
  )

  expect solving(problem).is_visible(words)
}

test "a refused line's solutions are drawn on the same scale as the true ones" {
  tab = solving("x + 5 = 20")
  tab.type("Your next line", "x = 25")
  tab.click("Check")
  for (figure, value) in [(".sound", "15"), (".faulty", "25")] {
    expect coordinate(tab, css("{figure} circle"), "cx")
      == coordinate(tab, css(".sound .tick", text: value), "x")
  }
}

// Reads the picture as a student would, from its dot and the ends of its arrows.
fn is_marked(tab: BrowserTab, x: F64) -> Bool {
  if tab.count(css(".sound circle")) == 1 and coordinate(tab, css(".sound circle"), "cx") == x {
    return tab.count(css(".hollow")) == 0
  }

  [".tick + .ray", "path + .ray"].any(ray => {
    if tab.count(css("{ray}")) == 0 { return false }
    (start, neck) = (coordinate(tab, css("{ray}"), "x1"), coordinate(tab, css("{ray}"), "x2"))
    arrow = tab.attribute(css("{ray} + path"), "d") else panic("a ray has an arrowhead")
    tip = arrow[1..].cut(' ').0.to_float() else panic("the path starts at the tip")
    start <= x < neck < tip or tip < neck < x <= start
  })
}

test "a tick is marked just when its number is a solution" {
  (problem, marked) = each(
    ("-2x = 4", "−2"),
    ("-2x < 4", "−1 0 1 2 3 4"),
    ("-2x >= 4", "−6 −5 −4 −3 −2"),
    ("2x < 3", "−4 −3 −2 −1 0 1"),
    ("3 <= 2x", "2 3 4 5 6"),
    ("x <= x", "−5 −4 −3 −2 −1 0 1 2 3 4 5"),
    ("x < x", ""),
  )

  tab = solving(problem)
  expect tab.texts(css(".tick")).filter(label => is_marked(tab, tick(tab, label))).join(" ")
    == marked
}
