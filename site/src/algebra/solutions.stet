// The sets of numbers that a linear equation or inequality can have as its solutions.
import ./fraction { Fraction, whole }
import ./laws { five_places, is_placed_like }
import ./ratio { Ratio }
import ./relation { Relation }

// The numbers x for which "x relation value" is true, as in x < 3.
pub data Bound { relation: Relation, value: Fraction }

pub type Solutions = no_solution | every_number | bounded(Bound)

pub spec fn Solutions.includes(self, x: Ratio) -> Bool {
  match self {
    :no_solution => false
    :every_number => true
    :bounded(bound) => bound.relation.relates(x, bound.value.ratio())
  }
}

pub fn Solutions.has(self, x: Fraction) -> Bool {
  claim result == @includes(x.ratio())

  match self {
    :no_solution => false
    :every_number => true
    :bounded(bound) => bound.relation.holds(x, bound.value)
  }
}

pub fn Solutions.boundary(self) -> Fraction? {
  if self is :bounded(bound) { bound.value } else { none }
}

// Divides both sides of "coefficient × x relation constant" by the coefficient.
pub fn divide(coefficient: Fraction, relation: Relation, constant: Fraction) -> Bound {
  require not coefficient.is_zero()
  claim result.relation == if coefficient.ratio().top < 0 { relation.reversed() } else { relation }

  // No solution is gained or lost.
  claim every x: Ratio {
    result.relation.relates(x, result.value.ratio())
      == relation.relates(coefficient.ratio().times(x), constant.ratio())
  } by {
    factor = coefficient.ratio()
    laws.order_of_products(factor, x, result.value.ratio())

    // Multiplying the quotient by the coefficient gives the constant back.
    laws.equals_compare_alike(factor.times(result.value.ratio()), constant.ratio(), factor.times(x))
  }

  value = constant.over(coefficient)
  new_relation = if coefficient.is_negative() { relation.reversed() } else { relation }
  Bound { relation: new_relation, value }
}

// Solves "coefficient × x relation constant".
pub fn solve(coefficient: Fraction, relation: Relation, constant: Fraction) -> Solutions {
  claim every x: Ratio {
    result.includes(x) == relation.relates(coefficient.ratio().times(x), constant.ratio())
  }

  if not coefficient.is_zero() { return :bounded(divide(coefficient, relation, constant)) }
  if relation.holds(whole(0), constant) { :every_number } else { :no_solution }
}

// Finds a number that's in one set and not the other. There's none just when the sets are the same.
pub fn counterexample(first: Solutions, second: Solutions) -> Fraction? {
  claim if result is some(x) { first.includes(x.ratio()) != second.includes(x.ratio()) }
  claim if result is none {
    every x: Ratio { first.includes(x) == second.includes(x) }
  }

  // Membership only changes at a boundary, so it's enough to try the two boundaries and a number
  // from each stretch that they cut the line into.
  a = first.boundary() else whole(0)
  b = second.boundary() else whole(0)
  (low, high) = if a.compare(b) < 0 { (a, b) } else { (b, a) }
  (below, middle, above) = (whole_below(low), between(low, high), whole_above(high))
  prove every x: Ratio {
    is_placed_like(x, low.ratio(), a.ratio(), b.ratio())
      or is_placed_like(x, high.ratio(), a.ratio(), b.ratio())
      or is_placed_like(x, below.ratio(), a.ratio(), b.ratio())
      or is_placed_like(x, middle.ratio(), a.ratio(), b.ratio())
      or is_placed_like(x, above.ratio(), a.ratio(), b.ratio())
  } by {
    five_places(x, below.ratio(), low.ratio(), middle.ratio(), high.ratio(), above.ratio())
  }

  [a, b, middle, below, above].first_where(x => first.has(x) != second.has(x))
}

// A whole number is chosen if there is one, since a student will want to try it by hand.
fn between(low: Fraction, high: Fraction) -> Fraction {
  claim if low.ratio().is_below(high.ratio()) {
    low.ratio().is_below(result.ratio()) and result.ratio().is_below(high.ratio())
  }

  next = whole_above(low)
  if next.compare(high) < 0 { next } else { low.halfway_to(high) }
}

fn whole_above(x: Fraction) -> Fraction {
  claim x.ratio().is_below(result.ratio())

  x.floor().plus(whole(1))
}

fn whole_below(x: Fraction) -> Fraction {
  claim result.ratio().is_below(x.ratio())

  whole_above(x.negated()).negated()
}
