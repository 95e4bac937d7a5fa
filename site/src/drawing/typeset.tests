import ../method/problems { Problem }
import ../reading/reader { read_line, read_rounded, read_step }

fn marks_of(text: Str) -> List<Mark> { set_line(read_line(text, 'x')) }

fn spelled(text: Str) -> Text {
  marks_of(text)
    .map(mark => if mark.text == "" { "{mark.shape.name}" } else { mark.text })
    .join(" ")
}

expect spelled("(X+1)/2 <= -3") == "x + 1 bar 2 ≤ − 3"
expect spelled("(1/2)(x - -3) = 2*x") == "1 bar 2 open x − open − 3 close close = 2 × x"
expect spelled("all real numbers") == "Every number is a solution"

// Without its bracket, this would look like two and a half.
expect spelled("x = 2(1/2)") == "x = 2 open 1 bar 2 close"

test "a numerator is centered over its denominator" {
  [top, bar, bottom, sign, _] = marks_of("x/100 = 1") else panic("there are five marks")
  expect top.area.bottom < bar.area.top and bar.area.bottom < bottom.area.top
  expect (top.area.center().x - bottom.area.center().x).abs() < 0.01
  expect sign.area.center().x == 0.0
}

test "no two marks overlap" (problem: Problem) {
  areas = marks_of(problem.typed()).map(mark => mark.area.grown(-0.01, -0.01))
  for index, area in areas { expect not areas[..index].any(other => other.overlaps(area)) }
}

test "a run-on line is set whole, from left to right" {
  marks = set_links(read_step("x <= 1 + 2 = 3 = 3.0", 'x').links)
  expect marks.map(mark => mark.text).join(" ") == "x ≤ 1 + 2 = 3 = 3.0"
  expect marks[1].area.center().x == 0.0
  for at in 1..marks.size { expect marks[at - 1].area.right < marks[at].area.left }
}

test "a rounded answer is set with ≈, and with its digits as they were written" {
  marks = set_rounded(read_rounded("X ~ -01.50", 'x') else panic("it's a rounded answer"))
  expect marks.map(mark => mark.text) == ["x", "≈", "−01.50"]
  expect marks[1].area.center().x == 0.0
  for at in 1..marks.size { expect marks[at - 1].area.right < marks[at].area.left }
}
