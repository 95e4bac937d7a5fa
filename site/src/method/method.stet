// Chooses the next move. It looks only at the line in front of it, so it can resume from any line.
import ../algebra/expression { Expression }
import ../algebra/fraction { whole }
import ../algebra/line { Line }
import ../algebra/ratio { Ratio }
import ./draft { Start, start_from }
import ./isolating { conclude, divide, gather_numbers, gather_unknowns, swap_sides }
import ./step { Step }
import ./sums { numbers_are_level }
import ./terms { Term }
import ./tidying { clear_denominators, combine, expand, simplify }

// Returns none if the line is already an answer.
pub fn next_step(line: Line) -> Step? {
  // The method is never stuck.
  claim if result is none { is_answer(line) }

  start = try start_from(line)
  if tidy(start) is some(tidied) { return tidied }
  if not start.terms().any(term => term.has_unknown()) { return conclude(start) }
  swap_sides(start) else gather_unknowns(start) else gather_numbers(start) else divide(start)
}

// The method would still swap the sides of 3 = x, but a student who stops there has finished.
pub fn is_answer(line: Line) -> Bool {
  claim match line.sides() {
    some(sides) =>
      not result or gives_value(sides.left, sides.right) or gives_value(sides.right, sides.left)
    none => result
  }

  start = start_from(line) else return true
  is_isolated(start) and tidy(start) is none
}

// Whether one side always comes to the unknown itself, and the other to a constant.
spec fn gives_value(side: Expression, other_side: Expression) -> Bool {
  other_side.is_level() and every x: Ratio { side.value_at(x) is some(value) and value.equals(x) }
}

// Whether one side is just the unknown, and the other has only numbers.
pub fn is_isolated(start: Start) -> Bool {
  spec sides = start.sides
  claim if result {
    gives_value(sides.left, sides.right) or gives_value(sides.right, sides.left)
  } by {
    numbers_are_level(start.left, sides.left)
    numbers_are_level(start.right, sides.right)
  }

  is_alone(start.left, start.right) or is_alone(start.right, start.left)
}

fn tidy(start: Start) -> Step? {
  // Clearing the denominators of x = 1/2 + 1/3 would be a move backward.
  if is_isolated(start) { return simplify(start) else combine(start) }

  simplify(start) else expand(start) else clear_denominators(start) else combine(start)
}

fn is_alone(side: [Term], other_side: [Term]) -> Bool {
  [term] = side else return false
  term.body is :unknown
    and term.coefficient == whole(1)
    and other_side.all(other => other.body is :one)
}
