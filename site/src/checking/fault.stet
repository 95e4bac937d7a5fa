// Why a line doesn't follow from the one before, in words.
import ../algebra/expression { Span }
import ../algebra/fraction { Fraction }
import ../algebra/line { Comparison, Line, disagreement }
import ../algebra/rounding { Rounding }
import ../algebra/written { Written, are_true_at, sides_of }
import ../method/terms { form_of }
import ../reading/reader { read_rounded }
import ./slips { Slip, likely_slip }

// The counterexample makes one line true and the other false, or failing that the other's ends.
pub type Fault {
  pub readonly before: Line,
  pub readonly after: Written,
  pub readonly counterexample: Fraction,
  pub readonly slip: Slip?,  // Its spans are those of the ends.
}
  claim @before.statement.is_true_at(@counterexample.ratio())
      != are_true_at(@after.links, @counterexample.ratio())
    or @before.statement.is_true_at(@counterexample.ratio())
      != @after.ends.statement.is_true_at(@counterexample.ratio())

pub fn find_fault(before: Line, after: Written) -> Fault? {
  claim (result is none) == after.follows(before)
  claim if result is some(found) { found.before == before and found.after == after }

  of_ends = disagreement(before, after.ends)
  of_whole = if after.runs_on() { disagreement(before, after.whole) } else { none }
  counterexample = try (of_whole else of_ends)
  needs_guess = of_ends is not none and miscalculation(after) is none
  slip = if needs_guess { likely_slip(before, after.ends) } else { none }
  Fault { before, after, counterexample, slip }
}

// Finds the first = of a run-on line that stands between two unequal sides with no letter.
fn miscalculation(line: Written) -> Comparison? {
  if not line.runs_on() { return none }
  line.links
    .filter(link => link.solutions is :no_solution and not link.has_unknown())
    .map(sides_of)
    .first_where(sides => sides.relation == :equal)
}

// Whether the whole line has the right solutions, as "4 = 2x = 4" has under "2x = 4".
pub fn Fault.is_only_in_ends(self) -> Bool {
  @after.whole.solutions.has(@counterexample) == @before.solutions.has(@counterexample)
}

// The line whose solutions differ from those before.
pub fn Fault.culprit(self) -> read Line {
  if @is_only_in_ends() { @after.ends } else { @after.whole }
}

// The parts of the faulty line to point at.
pub fn Fault.highlights(self) -> List<Span> {
  if miscalculation(@after) is some(sides) { return [sides.left.span, sides.right.span] }
  (@slip?.after else []).map(part => @after.place_of(part))
}

pub data Hint { title: Text, advice: Text }

pub fn Fault.hint(self) -> Hint {
  rounding = @rounding_advice()
  hint = @slip_hint() else return Hint {
    title: "The solutions have changed",
    advice: rounding
      else "Check the arithmetic, and that you did the same to every term on both sides.",
  }

  if rounding is some(more) { Hint { ..hint, advice: "{hint.advice} {more}" } } else { hint }
}

// What to tell a student whose "x = 0.67" or "x = 2/3 = 0.67" would be right with ≈ for its last =.
fn Fault.rounding_advice(self) -> Text? {
  answer = try (read_rounded(@after.ends.text.replace("=", "≈"), @before.letter) catch _ { none })
  if answer.number.places == 0 or not Rounding(@before, answer).is_right() { return none }
  :bounded(exact) = @before.solutions else panic("a right rounding is of one solution")
  earlier = @after.links[..@after.links.size - 1]
  if not earlier.all(link => link.solutions.has(exact.value)) { return none }
  "If you meant to round, write {answer.letter} ≈ {answer.numeral}, since = is only for exact values."
}

fn Fault.slip_hint(self) -> Hint? {
  if miscalculation(@after) is some(sides) {
    (left, right) = (typed(@after, sides.left.span), typed(@after, sides.right.span))
    return Hint { title: "Arithmetic slip", advice: "{left} isn’t {right}." }
  }

  slip = try @slip
  (old_terms, new_terms) = (quoted(@before, slip.before), quoted(@after.ends, slip.after))
  advice = match slip.cause {
    :not_reversed => "The inequality points the wrong way. It reverses when you multiply or divide by a negative, or swap the sides."
    :needlessly_reversed => "The inequality shouldn’t have turned round. It only reverses when you multiply or divide by a negative, or swap the sides."
    :relation_changed => "The two sides are right, but {old_terms} has turned into {new_terms}."
    :minus_before_bracket => "A minus in front of a bracket or a fraction changes the sign of every term in it, including {old_terms}."
    :crossed_unchanged =>
      "It looks as if {old_terms} crossed to the other side without changing sign."
    :sign_lost => "Check what became of the sign of {old_terms} in the line before."
    :wrong_sign => "This line would follow if {new_terms} had the opposite sign."
    :partly_expanded =>
      "What’s outside a bracket applies to every term in it, including {old_terms}."
  }

  is_about_a_sign = not (slip.cause is :relation_changed | :partly_expanded)
  Hint { title: if is_about_a_sign { "Likely sign slip" } else { "Likely slip" }, advice }
}

fn typed(source: Written, part: Span) -> Text {
  source.text()[part.from..part.to].replace("-", "−")
}

fn quoted(source: Line, parts: [Span]) -> Text {
  parts
    .map(part => source.text[part.from..part.to].replace(" ", ""))
    .join(" and ")
    .replace("-", "−")
    .replace("<=", "≤")
    .replace(">=", "≥")
}

// What a line says for one value of the unknown, as in "gives 9 = 21, which is false".
pub fn trial(links: [Line], x: Fraction) -> Text {
  is_true = links.all(link => link.solutions.has(x))
  first = links[0].sides()
    else return if is_true { "says that it works" } else { "says that it doesn’t work" }
  rest = links
    .map(sides_of)
    .map(sides => " {sides.relation.symbol} {form_of(sides.right).at(x).written()}")
  "gives {form_of(first.left).at(x).written()}{rest.join("")}, which is {is_true}"
}
