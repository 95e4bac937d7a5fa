import ../algebra/relation { Relation }
import ../reading/reader { read_line }
import ./problems { Problem }

fn steps_from(text: Str) -> List<Step> {
  var steps = List<Step>(), last = read_line(text, 'x')
  while next_step(last) is some(next) {
    if steps.size > 200 { panic("the method is going round in circles") }
    last = next.line
    steps.push(next)
  }

  steps
}

fn worked(text: Str) -> List<Text> { steps_from(text).map(it => "{it.name}: {it.line.text}") }

expect worked("3(x - 2) + 4 = x/2 + 8") == [
  "Expand the bracket: 3x − 6 + 4 = x/2 + 8",
  "Clear the denominators: 6x − 12 + 8 = x + 16",
  "Combine like terms: 6x − 4 = x + 16",
  "Gather the x terms: 6x − 4 − x = 16",
  "Combine like terms: 5x − 4 = 16",
  "Gather the numbers: 5x = 16 + 4",
  "Combine like terms: 5x = 20",
  "Divide by 5: 5x/5 = 20/5",
  "Simplify: x = 4",
]

expect worked("-2x < 7") == ["Divide by −2 and reverse: (−2x)/(−2) > 7/(−2)", "Simplify: x > −7/2"]
expect worked("2x <= -6") == ["Divide by 2: 2x/2 ≤ (−6)/2", "Simplify: x ≤ −3"]
expect worked("-x = 0") == ["Divide by −1: (−x)/(−1) = 0/(−1)", "Simplify: x = 0"]
expect worked("1/2 < x") == ["Swap the sides: x > 1/2"]
expect worked("x = 1/2 + 1/3") == ["Combine like terms: x = 5/6"]
expect worked("x + 3 = 0") == ["Gather the numbers: x = −3"]
expect worked("3 >= 3") == ["Always true: Every number is a solution"]
expect worked(each("x = 0.5", "x >= -7/2", "no solution")).is_empty()

expect worked("2x + 6 = 2x + 5") == [
  "Gather the x terms: 2x + 6 − 2x = 5",
  "Combine like terms: 6 = 5",
  "Always false: No solution",
]

test "a typed problem has the solutions that the model gives it" (problem: Problem) {
  found = read_line(problem.typed(), 'x').solutions
  edge = found.boundary() else whole(0)
  for offset in -1..=1 {
    x = edge.plus(whole(offset).over(whole(1_000_000)))
    expect found.has(x) == problem.is_true_at(x)
  }
}

test "every move keeps the solutions, and the last line is the answer" (problem: Problem) {
  set_time_limit(120s)
  first = read_line(problem.typed(), 'x')
  steps = steps_from(first.text)
  expect steps.all(it => it.line.solutions == first.solutions)

  last = steps.last() else return
  in_decimals = match first.solutions {
    :bounded(bound) => "x {bound.relation.symbol} {bound.value.written_as_decimal()}"
    else => first.answer()
  }

  expect last.line.text == first.answer() or last.line.text == in_decimals
}

// The first move's explanation, and then the labels on its trails.
fn explained(text: Str) -> Text {
  first = steps_from(text)[0]
  labels = first.flights.map(flight => flight.label).filter(label => not label.is_empty())
  "{first.explanation} [{labels.join(", ")}]"
}

expect explained("x - 4 = 1")
  == "Add 4 to both sides. It crosses to the right and changes sign. [− becomes +]"

expect explained("5x = 2x + 1")
  == "Subtract 2x from both sides. It crosses to the left and changes sign. [+ becomes −]"

expect explained("-2(x - 1) = 1")
  == "Multiply every term inside by −2. That’s negative, so each one changes sign. [×(−2), ×(−2)]"

expect explained("-(x - 1) = 1")
  == "The minus in front changes the sign of every term inside. [×(−1), ×(−1)]"

expect explained("(x - 1) = 1")
  == "Nothing multiplies this bracket, so its terms stay as they are. []"

expect explained("x/4 = 1/6")
  == "Multiply every term on both sides by 12, the lowest common denominator. [×12, ×12]"

expect explained("2x < -6")
  == "Divide both sides by 2 to leave x alone. It’s positive, so the inequality keeps its direction. []"

expect explained("-2x = 6") == "Divide both sides by −2 to leave x alone. []"

expect explained("1 < x")
  == "Swap the two sides to put x on the left. The inequality turns round with them. [reverses]"

test "a fraction is an answer just when it's in lowest terms" (
  top: i8,
  bottom: u8,
  relation: Relation,
) {
  if bottom == 0 { return }
  is_lowest = bottom > 1 and u8(Int(top).abs()).gcd(bottom) == 1
  (number, sign) = ("{top}/{bottom}", relation.symbol)
  expect is_answer(read_line(each("x {sign} {number}", "{number} {sign} x"), 'x')) == is_lowest
}

expect is_answer(read_line(each("x = 0", "X <= -12", "0.25 > x", "x = (3)"), 'x'))

expect not is_answer(
  read_line(each("-x = 3", "2x/2 = 3", "x + 0 = 3", "x = 1 + 2", "x = 2*3", "x = x"), 'x')
)
