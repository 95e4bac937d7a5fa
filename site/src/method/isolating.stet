// The moves that get the unknown alone on the left. They take a tidy line, in which each side has
// at most one number and one term with the unknown.
import ../algebra/fraction { Fraction, whole }
import ../algebra/ratio { Ratio }
import ../algebra/relation { Relation }
import ../algebra/solutions
import ./draft { Draft, Entry, Start, changed, copied, keeps_signs, terms_in }
import ./step { Step }
import ./terms { Term }

pub fn swap_sides(start: Start) -> Step? {
  claim (result is none) == any term in start.left { term.has_unknown() }
  claim if result is some(step) { step.line.has_relation(start.sides.relation.reversed()) }
  claim before Draft.of_sides(_, left, right, _) {
    terms_in(left) == start.right and terms_in(right) == start.left
  }

  if start.left.any(term => term.has_unknown()) { return none }

  (left, right) = (start.right.map(term => changed(term)), start.left.map(term => changed(term)))
  swapped = Draft.of_sides(start, left, right, is_reversed: true)
  note = if start.sides.relation == :equal { "" } else { " The inequality turns round with them." }
  swapped.finish(
    "Swap the sides",
    "Swap the two sides to put {start.line.letter} on the left.{note}",
  )
}

pub fn gather_unknowns(start: Start) -> Step? {
  claim (result is none) == every term in start.right { not term.has_unknown() }
  claim start.keeps_relation(result)
  claim before Draft.of_sides(_, left, right, _) {
    any index, mover in start.right {
      mover.has_unknown()
        and terms_in(right) == start.right.without(index)
        and is_joined(start.left, mover, left)
    }
  }

  index = try start.right.find_where(term => term.has_unknown())
  mover = start.right[index]
  Draft.of_sides(start, joined_by(start.left, mover), left_by(start.right, index)).finish(
    "Gather the {start.line.letter} terms",
    crossing_words(mover, start.line.letter, "left"),
  )
}

pub fn gather_numbers(start: Start) -> Step? {
  claim (result is none) == every term in start.left { term.has_unknown() }
  claim start.keeps_relation(result)
  claim before Draft.of_sides(_, left, right, _) {
    any index, mover in start.left {
      not mover.has_unknown()
        and terms_in(left) == start.left.without(index)
        and is_joined(start.right, mover, right)
    }
  }

  index = try start.left.find_where(term => not term.has_unknown())
  mover = start.left[index]
  Draft.of_sides(start, left_by(start.left, index), joined_by(start.right, mover))
    .finish("Gather the numbers", crossing_words(mover, start.line.letter, "right"))
}

// Whether the new side is the old one without its zeros, and then the mover with its sign changed.
spec fn is_joined(side: [Term], mover: Term, new_side: [Entry]) -> Bool {
  arrival = new_side.last() else return false
  arrival.term.is_multiple(mover, Ratio { top: -1, bottom: 1 })
    and terms_in(new_side[..new_side.size - 1]) == without_zeros(side)
}

fn without_zeros(side: [Term]) -> List<Term> {
  claim result == side.filter(term => term.coefficient.ratio().top != 0)

  side.filter(term => not term.coefficient.is_zero())
}

fn left_by(side: [Term], index: Int) -> List<Entry> {
  (side[..index] + side[index + 1..]).map(copied)
}

fn joined_by(side: [Term], mover: Term) -> List<Entry> {
  label = if mover.coefficient.is_negative() { "− becomes +" } else { "+ becomes −" }
  without_zeros(side).map(copied) + [changed(mover.negated(), label: label)]
}

fn crossing_words(mover: Term, letter: Char, destination: Str) -> Text {
  size = mover.unsigned(letter)
  operation = if mover.coefficient.is_negative() { "Add {size} to" } else { "Subtract {size} from" }
  "{operation} both sides. It crosses to the {destination} and changes sign."
}

pub fn divide(start: Start) -> Step? {
  claim (result is not none)
    == (start.left.size == 1 and start.right.size == 1 and start.left[0].coefficient != whole(1))

  // The line that's written is reversed just when the divisor is negative.
  claim if result is some(step) {
    start.left is [unknown]
      and step.line.has_relation(
        if unknown.coefficient.ratio().top < 0 {
          start.sides.relation.reversed()
        } else {
          start.sides.relation
        }
      )
  }

  // Each side is written over the unknown's coefficient.
  claim if result is not none {
    every side in [start.left, start.right] {
      any write_quotient(_, term, unknown) returned _ { [term] == side and [unknown] == start.left }
    }
  }

  // The name gives the divisor, and says "and reverse" just when the line's relation has changed.
  claim if result is some(step) {
    step.name
      == "Divide by {start.left[0].coefficient.written()}"
        + if start.keeps_relation(step) { "" } else { " and reverse" }
  }

  ([unknown], [number]) = (start.left, start.right) else return none
  divisor = unknown.coefficient
  if divisor == whole(1) { return none }

  relation = solutions.divide(divisor, start.sides.relation, number.coefficient).relation
  var divided = Draft(start)
  write_quotient(edit divided, unknown, unknown)
  divided.write_relation(relation)
  write_quotient(edit divided, number, unknown)
  name = "Divide by {divisor.written()}{if relation == start.sides.relation { "" } else { " and reverse" }}"
  divided.finish(name, division_words(divisor, start.sides.relation, relation, start.line.letter))
}

// Writes the term over the unknown's coefficient.
fn write_quotient(edit divided: Draft, term: Term, unknown: Term) {
  claim keeps_signs(old divided, divided)

  divisor = unknown.coefficient
  (open, close) = if divisor.is_negative() { ("(", ")") } else { ("", "") }
  if term.coefficient.is_negative() { divided.write("(") }
  divided.write_side([copied(term)])
  if term.coefficient.is_negative() { divided.write(")") }
  divided.write("/{open}")
  divided.write_from([unknown.coefficient_span()], divisor.written(), true)
  divided.write(close)
}

fn division_words(divisor: Fraction, before: Relation, after: Relation, letter: Char) -> Text {
  instruction = "Divide both sides by {divisor.written()} to leave {letter} alone."
  if before == :equal { return instruction }
  if before == after {
    return "{instruction} It’s positive, so the inequality keeps its direction."
  }

  "{instruction} Dividing by a negative reverses the inequality, so {before.symbol} becomes {after.symbol}."
}

// Names the answer of a line that the unknown has dropped out of.
pub fn conclude(start: Start) -> Step {
  claim result.line.text == start.line.answer()

  line = start.line
  truth = if line.solutions is :every_number { "true" } else { "false" }
  var answer = Draft(start)
  answer.write_from([line.span()], line.answer(), true, label: "always {truth}")
  answer.finish(
    "Always {truth}",
    "The unknown has gone, and {line.text} is {truth} whatever {line.letter} is.",
  )
}
