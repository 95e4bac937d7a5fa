// Why a line doesn't follow from the one before, in words.
import ../algebra/expression { Span }
import ../algebra/fraction { Fraction }
import ../algebra/line { Line, disagreement, have_same_solutions }
import ../method/terms { form_of }
import ./slips { Slip, likely_slip }

// The counterexample makes one line true and the other false.
pub type Fault {
  pub readonly before: Line,
  pub readonly after: Line,
  pub readonly counterexample: Fraction,
  pub readonly slip: Slip?,
}
  claim @before.statement.is_true_at(@counterexample.ratio())
    != @after.statement.is_true_at(@counterexample.ratio())

pub fn find_fault(before: Line, after: Line) -> Fault? {
  claim (result is none) == have_same_solutions(before, after)
  claim if result is some(found) { found.before == before and found.after == after }

  counterexample = try disagreement(before, after)
  Fault { before, after, counterexample, slip: likely_slip(before, after) }
}

pub data Hint { title: Text, advice: Text }

pub fn Fault.hint(self) -> Hint {
  slip = @slip else return Hint {
    title: "The solutions have changed",
    advice: "Check the arithmetic, and that you did the same to every term on both sides.",
  }

  (old_terms, new_terms) = (quoted(@before, slip.before), quoted(@after, slip.after))
  advice = match slip.cause {
    :not_reversed => "The inequality points the wrong way. It reverses when you multiply or divide by a negative, or swap the sides."
    :needlessly_reversed => "The inequality shouldn’t have turned round. It only reverses when you multiply or divide by a negative, or swap the sides."
    :relation_changed => "The two sides are right, but {old_terms} has turned into {new_terms}."
    :minus_before_bracket => "A minus in front of a bracket or a fraction changes the sign of every term in it, including {old_terms}."
    :crossed_unchanged =>
      "It looks as if {old_terms} crossed to the other side without changing sign."
    :sign_lost => "Check what became of the sign of {old_terms} in the line before."
    :wrong_sign => "This line would follow if {new_terms} had the opposite sign."
    :partly_expanded =>
      "What’s outside a bracket applies to every term in it, including {old_terms}."
  }

  is_about_a_sign = not (slip.cause is :relation_changed | :partly_expanded)
  Hint { title: if is_about_a_sign { "Likely sign slip" } else { "Likely slip" }, advice }
}

fn quoted(source: Line, parts: [Span]) -> Text {
  parts
    .map(part => source.text[part.from..part.to].replace(" ", ""))
    .join(" and ")
    .replace("-", "−")
    .replace("<=", "≤")
    .replace(">=", "≥")
}

// What a line says for one value of the unknown, as in "gives 9 = 21, which is false".
pub fn trial(tried: Line, x: Fraction) -> Text {
  is_true = tried.solutions.has(x)
  sides = tried.sides()
    else return if is_true { "says that it works" } else { "says that it doesn’t work" }
  (left, right) = (form_of(sides.left).at(x), form_of(sides.right).at(x))
  "gives {left.written()} {sides.relation.symbol} {right.written()}, which is {is_true}"
}
