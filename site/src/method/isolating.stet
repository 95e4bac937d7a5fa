// The moves that get the unknown alone on the left. They take a tidy line, in which each side has
// at most one number and one term with the unknown.
import ../algebra/fraction { Fraction, whole }
import ../algebra/relation { Relation }
import ../algebra/solutions
import ./draft { Draft, Entry, Start, changed, copied, keeps_signs }
import ./step { Step }
import ./terms { Term }

pub fn swap_sides(start: Start) -> Step? {
  claim if result is some(step) { step.line.has_relation(start.sides.relation.reversed()) }

  if start.left.any(term => term.has_unknown()) { return none }

  var swapped = Draft(start)
  swapped.write_side(start.right.map(term => changed(term)))
  swapped.write_relation(start.sides.relation.reversed())
  swapped.write_side(start.left.map(term => changed(term)))
  note = if start.sides.relation == :equal { "" } else { " The inequality turns round with them." }
  swapped.finish(
    "Swap the sides",
    "Swap the two sides to put {start.line.letter} on the left.{note}",
  )
}

pub fn gather_unknowns(start: Start) -> Step? {
  mover = try start.right.first_where(term => term.has_unknown())
  Draft.of_sides(start, joined_by(start.left, mover), left_by(start.right, mover)).finish(
    "Gather the {start.line.letter} terms",
    crossing_words(mover, start.line.letter, "left"),
  )
}

pub fn gather_numbers(start: Start) -> Step? {
  mover = try start.left.first_where(term => not term.has_unknown())
  Draft.of_sides(start, left_by(start.left, mover), joined_by(start.right, mover))
    .finish("Gather the numbers", crossing_words(mover, start.line.letter, "right"))
}

fn left_by(side: [Term], mover: Term) -> List<Entry> {
  side.filter(term => term.span != mover.span).map(copied)
}

fn joined_by(side: [Term], mover: Term) -> List<Entry> {
  label = if mover.coefficient.is_negative() { "− becomes +" } else { "+ becomes −" }
  side.filter(term => not term.coefficient.is_zero()).map(copied)
    + [changed(mover.negated(), label: label)]
}

fn crossing_words(mover: Term, letter: Char, destination: Str) -> Text {
  size = mover.unsigned(letter)
  operation = if mover.coefficient.is_negative() { "Add {size} to" } else { "Subtract {size} from" }
  "{operation} both sides. It crosses to the {destination} and changes sign."
}

pub fn divide(start: Start) -> Step? {
  // The line that's written is reversed just when the divisor is negative.
  claim if result is some(step) {
    start.left is [unknown]
      and step.line.has_relation(
        if unknown.coefficient.ratio().top < 0 {
          start.sides.relation.reversed()
        } else {
          start.sides.relation
        }
      )
  }

  ([unknown], [number]) = (start.left, start.right) else return none
  divisor = unknown.coefficient
  if divisor == whole(1) { return none }

  relation = solutions.divide(divisor, start.sides.relation, number.coefficient).relation
  var divided = Draft(start)
  write_quotient(edit divided, unknown, unknown)
  divided.write_relation(relation)
  write_quotient(edit divided, number, unknown)
  name = "Divide by {divisor.written()}{if relation == start.sides.relation { "" } else { " and reverse" }}"
  divided.finish(name, division_words(divisor, start.sides.relation, relation, start.line.letter))
}

// Writes the term over the unknown's coefficient.
fn write_quotient(edit divided: Draft, term: Term, unknown: Term) {
  claim keeps_signs(old divided, divided)

  divisor = unknown.coefficient
  (open, close) = if divisor.is_negative() { ("(", ")") } else { ("", "") }
  if term.coefficient.is_negative() { divided.write("(") }
  divided.write_side([copied(term)])
  if term.coefficient.is_negative() { divided.write(")") }
  divided.write("/{open}")
  divided.write_from([unknown.coefficient_span()], divisor.written(), true)
  divided.write(close)
}

fn division_words(divisor: Fraction, before: Relation, after: Relation, letter: Char) -> Text {
  instruction = "Divide both sides by {divisor.written()} to leave {letter} alone."
  if before == :equal { return instruction }
  if before == after {
    return "{instruction} It’s positive, so the inequality keeps its direction."
  }

  "{instruction} Dividing by a negative reverses the inequality, so {before.symbol} becomes {after.symbol}."
}

// Names the answer of a line that the unknown has dropped out of.
pub fn conclude(start: Start) -> Step {
  line = start.line
  truth = if line.solutions is :every_number { "true" } else { "false" }
  var answer = Draft(start)
  answer.write_from([line.span()], line.answer(), true, label: "always {truth}")
  answer.finish(
    "Always {truth}",
    "The unknown has gone, and {line.text} is {truth} whatever {line.letter} is.",
  )
}
