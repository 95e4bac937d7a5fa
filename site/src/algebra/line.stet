// A line of working, together with its solutions.
import ./expression { Expression, Span }
import ./laws
import ./linear { Linear, NotLinear, linear_form }
import ./fraction { Fraction }
import ./ratio { Ratio }
import ./relation { Relation }
import ./solutions { Solutions, counterexample, solve }

pub data Comparison { left: Expression, relation: Relation, relation_span: Span, right: Expression }

// A student may also give the answer in words.
pub type Statement = comparison(Comparison) | no_solution | every_number

// This is what it means for x to be a solution: put it in, work out both sides, and compare them.
pub spec fn Statement.is_true_at(self, x: Ratio) -> Bool {
  match self {
    :no_solution => false
    :every_number => true
    :comparison(sides) => sides.left.value_at(x) is some(left)
      and sides.right.value_at(x) is some(right)
      and sides.relation.relates(left, right)
  }
}

pub type Line {
  pub readonly text: Text,
  pub readonly letter: Char,
  pub readonly statement: Statement,
  pub readonly solutions: Solutions,
}
  claim every x: Ratio { @solutions.includes(x) == @statement.is_true_at(x) }
  claim if @statement is :comparison(sides) { sides.left.is_linear() and sides.right.is_linear() }

pub fn Line.new(text: Str, letter: Char, statement: Statement) -> Line fails NotLinear {
  claim if succeeds {
    result.text == text and result.letter == letter and result.statement == statement
  }

  found: Solutions = match statement {
    :no_solution => :no_solution
    :every_number => :every_number
    :comparison(sides) => solve_comparison(sides)
  }

  Line { text, letter, statement, solutions: found }
}

// The solutions, as in "x ≤ 7/2" or "No solution".
pub fn Line.answer(self) -> Text {
  claim (result == "No solution") == every x: Ratio { not @statement.is_true_at(x) }
  claim (result == "Every number is a solution") == every x: Ratio { @statement.is_true_at(x) }
  claim if @solutions is :bounded(bound) {
    result == "{@letter} {bound.relation.symbol} " + bound.value.ratio().numeral()
  }

  proof special_cases_are_named(self)
  match @solutions {
    :no_solution => "No solution"
    :every_number => "Every number is a solution"
    :bounded(bound) => "{@letter} {bound.relation.symbol} {bound.value.written()}"
  }
}

pub fn Line.span(self) -> Span { Span { from: 0, to: @text.size } }

// Returns none for an answer in words.
pub fn Line.sides(self) -> Comparison? {
  claim match result {
    some(sides) => @statement == :comparison(sides)
    none => @statement is :no_solution | :every_number
  }

  if @statement is :comparison(sides) { sides } else { none }
}

pub fn Line.has_unknown(self) -> Bool {
  @statement is :comparison(sides) and (sides.left.has_unknown() or sides.right.has_unknown())
}

pub spec fn Line.has_relation(self, relation: Relation) -> Bool {
  @statement is :comparison(sides) and sides.relation == relation
}

pub spec fn have_same_solutions(first: Line, second: Line) -> Bool {
  every x: Ratio {
    first.statement.is_true_at(x) == second.statement.is_true_at(x)
  }
}

// Finds a number that makes one line true and the other false, if there is one.
pub fn disagreement(first: Line, second: Line) -> Fraction? {
  claim (result is none) == have_same_solutions(first, second)
  claim if result is some(x) {
    first.statement.is_true_at(x.ratio()) != second.statement.is_true_at(x.ratio())
  }

  counterexample(first.solutions, second.solutions)
}

fn solve_comparison(sides: Comparison) -> Solutions fails NotLinear {
  claim if succeeds { sides.left.is_linear() and sides.right.is_linear() }
  claim if succeeds {
    every x: Ratio {
      result.includes(x) == Statement.comparison(sides).is_true_at(x)
    }
  }

  (left, right) = (linear_form(sides.left), linear_form(sides.right))
  found = solve_forms(left, sides.relation, right)
  prove every x: Ratio {
    found.includes(x) == Statement.comparison(sides).is_true_at(x)
  } by {
    left_value = sides.left.value_at(x) else never
    right_value = sides.right.value_at(x) else never
    laws.equals_compare_alike(left_value, left.value_at(x), right_value)
    laws.equals_compare_alike(right_value, right.value_at(x), left.value_at(x))
  }

  found
}

fn solve_forms(left: Linear, relation: Relation, right: Linear) -> Solutions {
  claim every x: Ratio {
    result.includes(x) == relation.relates(left.value_at(x), right.value_at(x))
  }

  // The denominator is positive, so it can't affect which side is larger.
  gap = left.plus(right.negated())
  (coefficient, constant) = (Fraction.from_integer(gap.a), Fraction.from_integer(gap.b.neg()))
  prove every x: Ratio {
    relation.relates(coefficient.ratio().times(x), constant.ratio())
      == relation.relates(left.value_at(x), right.value_at(x))
  } by {
    laws.order_by_difference(left.value_at(x), right.value_at(x), gap.value_at(x))
  }

  solve(coefficient, relation, constant)
}

// A line is said to have no solution just when no number makes it true, and likewise for every
// number.
pub proof fn special_cases_are_named(line: Line) {
  claim (line.solutions is :no_solution) == every x: Ratio { not line.statement.is_true_at(x) }
  claim (line.solutions is :every_number) == every x: Ratio { line.statement.is_true_at(x) }

  prove line.solutions.includes(Ratio { top: 0, bottom: 1 })
    == line.statement.is_true_at(Ratio { top: 0, bottom: 1 })

  if line.solutions is :bounded(bound) {
    edge = bound.value.ratio()
    below = Ratio { ..edge, top: edge.top - 1 }
    above = Ratio { ..edge, top: edge.top + 1 }
    prove line.solutions.includes(edge) == line.statement.is_true_at(edge)
    prove line.solutions.includes(below) == line.statement.is_true_at(below)
    prove line.solutions.includes(above) == line.statement.is_true_at(above)
  }
}
