// The claims say which terms a move hands over to be written. These tests go on from there, and
// hold the line that was written to the name that it was given.
import ../algebra/fraction { Fraction, whole }
import ../algebra/relation { Relation }
import ../reading/reader { read_line }
import ./draft { Start, start_from }
import ./problems { Problem }
import ./step { Step }
import ./terms { Term, form_of }
import ./working { Working }

// A side, as "slope × x + constant".
data Side { slope: Fraction, constant: Fraction }

fn sides_of(line: Start) -> List<Side> {
  [line.sides.left, line.sides.right].map(side => {
    form = form_of(side)
    Side { slope: form.slope(), constant: form.constant() }
  })
}

fn scaled(sides: [Side], factor: Fraction) -> List<Side> {
  sides.map(side => Side { slope: side.slope.times(factor), constant: side.constant.times(factor) })
}

fn bracket_count(terms: [Term]) -> Int {
  terms.sum(term => if term.body is :bracket(inside) { 1 + bracket_count(inside) } else { 0 })
}

// The 12 of "Multiply every term on both sides by 12."
fn stated_number(words: Str) -> Fraction {
  number = words.split_text(" by ")[1].cut_in(ascii_set(" ,.")).0
  read_line("x = {number}", 'x').solutions.boundary() else panic("that's a number")
}

table turned(relation: Relation) -> Relation {
  :equal    => :equal
  :less     => :greater
  :at_most  => :at_least
  :greater  => :less
  :at_least => :at_most
}

fn check_move(before: Start, step: Step) {
  was = sides_of(before)
  after = start_from(step.line) else {
    is_true = before.sides.relation.holds(was[0].constant, was[1].constant)
    expect was.all(side => side.slope.is_zero()) and step.name == "Always {is_true}"
    expect step.line.text == if is_true { "Every number is a solution" } else { "No solution" }
    return
  }

  now = sides_of(after)
  var relation = before.sides.relation
  match step.name {
    "Simplify" => expect now == was and after.terms().size == before.terms().size
    "Expand the bracket" | "Remove the bracket" => {
      expect now == was
      expect bracket_count(after.terms()) == bracket_count(before.terms()) - 1
    }
    "Combine like terms" => expect now == was and after.left.size <= 2 and after.right.size <= 2
    "Clear the denominators" | "Clear the decimals" => {
      expect now == scaled(was, stated_number(step.explanation))
      expect after.terms().all(term => term.coefficient.is_whole())
    }
    "Swap the sides" => {
      expect now == was.reversed()
      relation = turned(relation)
    }
    "Gather the x terms" => {
      expect now == was.map(side => Side { ..side, slope: side.slope.minus(was[1].slope) })
    }
    "Gather the numbers" => {
      expect now == was.map(side => Side { ..side, constant: side.constant.minus(was[0].constant) })
    }
    else => {
      divisor = stated_number(step.name)
      expect step.name.starts_with("Divide by ")
      expect scaled(now, divisor) == was and now[0].slope == whole(1)
      if divisor.is_negative() { relation = turned(relation) }
    }
  }

  expect after.sides.relation == relation
}

fn check_moves(problem: Str) {
  steps = Working(read_line(problem, 'x')).steps
  for index in 1..steps.size {
    check_move(start_from(steps[index - 1].line) else panic("words come last"), steps[index])
  }
}

test "each move does what its name says" (problem: Problem) {
  set_time_limit(120s)
  check_moves(problem.typed())
}

test "each move does what its name says, with every relation" {
  sign = Relation.all[each(0..Relation.all.size)].symbol
  check_moves(
    each(
      "5 - 2(x + 1) {sign} (x - 3)/4",
      "1.5 {sign} 0.2 - 0.25x",
      "(2x + 1) {sign} 2*x + 1",
      "3x {sign} -2",
    )
  )
}

type Denominator = Int where 2 <= it <= 30

test "the common denominator is the lowest" (a: Denominator, b: Denominator, c: Denominator) {
  var lowest = a
  while lowest % b != 0 or lowest % c != 0 { lowest += a }
  step = Working(read_line("x/{a} + 1/{b} = (x - 1)/{c}", 'x')).steps[1]
  expect stated_number(step.explanation) == whole(lowest)
}
