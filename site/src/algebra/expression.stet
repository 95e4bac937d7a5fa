// One side of a line, just as it was written.
import ./fraction { Fraction }
import ./ratio { Ratio }

// A stretch of a line's text, in bytes. Moves and hints use these to say which terms they mean.
pub data Span { from: Int, to: Int }

pub fn Span.through(self, last: Span) -> Span { Span { from: @from, to: last.to } }

pub fn Span.covers(self, other: Span) -> Bool { @from <= other.from and other.to <= @to }

pub data Expression { span: Span, form: Form }

// A difference such as 3 − x is the sum of 3 and a negated x, so each term carries its own sign.
pub type Form =
  | number(Fraction)
  | unknown
  | bracket(Expression)
  | plus(Expression)
  | minus(Expression)
  | sum(Expression, Expression)
  | product(Expression, Expression)
  | quotient(Expression, Expression)

// What the expression comes to when the unknown is x, or none if that divides by zero.
pub spec fn Expression.value_at(self, x: Ratio) -> Ratio? {
  match @form {
    :number(number) => number.ratio()
    :unknown => x
    :bracket(inner) | :plus(inner) => inner.value_at(x)
    :minus(inner) => (try inner.value_at(x)).negated()
    :sum(a, b) => (try a.value_at(x)).plus(try b.value_at(x))
    :product(a, b) => (try a.value_at(x)).times(try b.value_at(x))
    :quotient(a, b) => {
      divisor = try b.value_at(x)
      if divisor.top == 0 { none } else { (try a.value_at(x)).times(divisor.inverse()) }
    }
  }
}

// The terms that are added up, each with its sign.
pub fn Expression.terms(self) -> List<Expression> {
  if @form is :sum(a, b) { a.terms() + b.terms() } else { [self] }
}
