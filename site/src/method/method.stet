// Chooses the next move. It looks only at the line in front of it, so it can resume from any line.
import ../algebra/fraction { whole }
import ../algebra/line { Line }
import ./draft { Start, start_from }
import ./isolating { conclude, divide, gather_numbers, gather_unknowns, swap_sides }
import ./step { Step }
import ./terms { Term }
import ./tidying { clear_denominators, combine, expand, simplify }

// Returns none if the line is already an answer.
pub fn next_step(line: Line) -> Step? {
  start = try start_from(line)
  if tidy(start) is some(tidied) { return tidied }
  if not start.terms().any(term => term.has_unknown()) { return conclude(start) }
  swap_sides(start) else gather_unknowns(start) else gather_numbers(start) else divide(start)
}

// The method would still swap the sides of 3 = x, but a student who stops there has finished.
pub fn is_answer(line: Line) -> Bool {
  start = start_from(line) else return true
  is_isolated(start) and tidy(start) is none
}

// Whether one side is just the unknown, and the other has only numbers.
pub fn is_isolated(start: Start) -> Bool {
  is_alone(start.left, start.right) or is_alone(start.right, start.left)
}

fn tidy(start: Start) -> Step? {
  // Clearing the denominators of x = 1/2 + 1/3 would be a move backward.
  if is_isolated(start) { return simplify(start) else combine(start) }

  simplify(start) else expand(start) else clear_denominators(start) else combine(start)
}

fn is_alone(side: [Term], other_side: [Term]) -> Bool {
  [term] = side else return false
  term.body is :unknown
    and term.coefficient == whole(1)
    and other_side.all(other => other.body is :one)
}
