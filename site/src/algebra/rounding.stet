// Rounded answers, such as "x ≈ 0.33", and whether they're right.
import big { Integer }
import ./fraction { Fraction, power_of_ten, with_point }
import ./laws
import ./line { Line }
import ./ratio { Ratio }

// A number with so many decimal places, counted in units of the last one. So 1.00 isn't 1.0.
pub data Fixed { units: Integer, places: Size }

// Writes the number with all its places, as in "−0.10".
pub fn Fixed.written(self) -> Text { with_point(@units, @places) }

// How far x is above the number, in units of the last place.
spec fn excess(x: Ratio, number: Fixed) -> Ratio {
  Ratio { ..x, top: x.top * big.power(10, number.places) - number.units.value() * x.bottom }
}

// The number is the nearest to x, and of two that are as near, the one that's further from zero.
spec fn rounds_to(x: Ratio, number: Fixed) -> Bool {
  (gap, half) = (excess(x, number), Ratio { top: 1, bottom: 2 })
  (half.negated().is_below(gap) and gap.is_below(half))
    or gap.equals(if x.top > 0 { half.negated() } else { half })
}

fn rounded(exact: Fraction, places: Size) -> Fixed {
  claim result.places == places and rounds_to(exact.ratio(), result)

  units = exact.top.mul(power_of_ten(places)).div_rounded(exact.bottom, :half_up)
    else panic("a denominator is never zero")
  Fixed { units, places }
}

// The numeral is the number as it was written, apart from the shape of its minus.
pub data RoundedAnswer { text: Text, letter: Char, numeral: Text, number: Fixed }

spec fn is_only_solution(x: Ratio, line: Line) -> Bool {
  every other: Ratio { line.statement.is_true_at(other) == other.equals(x) }
}

// A rounded answer under a step, and what it should have been, if the step has just one solution.
pub type Rounding {
  pub readonly before: Line,
  pub readonly answer: RoundedAnswer,
  pub readonly right: Fixed?,
}
  claim match @right {
    some(right) => right.places == @answer.number.places
      and @before.solutions is :bounded(bound)
      and is_only_solution(bound.value.ratio(), @before)
      and rounds_to(bound.value.ratio(), right)
    none => every x: Ratio { not is_only_solution(x, @before) }
  }

pub fn Rounding.new(before: Line, answer: RoundedAnswer) -> Rounding {
  claim result.before == before and result.answer == answer

  proof only_equations_have_one_solution(before)
  right: Fixed? = match before.solutions {
    :bounded(bound) if bound.relation == :equal => rounded(bound.value, answer.number.places)
    else => none
  }

  Rounding { before, answer, right }
}

pub fn Rounding.is_right(self) -> Bool {
  claim result == any x: Ratio {
    is_only_solution(x, @before) and rounds_to(x, @answer.number)
  }

  // No answer is called right that's over half a unit of its last place from any solution.
  claim every x: Ratio {
    if result and @before.statement.is_true_at(x) {
      gap = excess(x, @answer.number)
      -gap.bottom <= 2 * gap.top <= gap.bottom
    }
  }

  proof {
    if @right is some(right) and @before.solutions is :bounded(bound) {
      exact = bound.value.ratio()
      prove every x: Ratio {
        if x.equals(exact) {
          rounds_to(x, @answer.number) == rounds_to(exact, @answer.number)
        }
      } by {
        equals_round_alike(x, exact, @answer.number)
      }

      rounding_is_unique(exact, right, @answer.number)
    }
  }

  @right is some(right) and right.units.compare(@answer.number.units) == 0
}

pub fn Rounding.explanation(self) -> Text {
  right = @right else return "The step before has no single solution to round."
  precision: Text = match right.places {
    0 => "the nearest whole number"
    else => right.places.with_noun("decimal place", "decimal places")
  }

  "To {precision}, the solution of the step before is {right.written()}."
}

proof fn only_equations_have_one_solution(line: Line) {
  claim every x: Ratio {
    if is_only_solution(x, line) {
      line.solutions is :bounded(bound) and bound.relation == :equal
    }
  } by {
    (below, above) = (Ratio { ..x, top: x.top - 1 }, Ratio { ..x, top: x.top + 1 })
    prove line.solutions.includes(x) == line.statement.is_true_at(x)
    prove line.solutions.includes(below) == line.statement.is_true_at(below)
    prove line.solutions.includes(above) == line.statement.is_true_at(above)
  }
}

proof fn equals_round_alike(a: Ratio, b: Ratio, number: Fixed) {
  require a.equals(b)
  claim rounds_to(a, number) == rounds_to(b, number)

  half = Ratio { top: 1, bottom: 2 }
  prove (a.top > 0) == (b.top > 0)

  // Each is on the same side of both ends of the range that rounds to the number.
  laws.equals_compare_alike(excess(a, number), excess(b, number), half)
  laws.equals_compare_alike(excess(a, number), excess(b, number), half.negated())
}

proof fn rounding_is_unique(x: Ratio, right: Fixed, other: Fixed) {
  require rounds_to(x, right), right.places == other.places
  claim rounds_to(x, other) == (other.units.value() == right.units.value())
}
