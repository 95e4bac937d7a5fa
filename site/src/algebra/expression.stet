// One side of a line, just as it was written.
import ./fraction { Fraction }
import ./ratio { Ratio }

// A stretch of a line's text, in bytes. Moves and hints use these to say which terms they mean.
pub data Span { from: Int, to: Int }

pub fn Span.through(self, last: Span) -> Span { Span { from: @from, to: last.to } }

pub fn Span.moved(self, by: Int) -> Span { Span { from: @from + by, to: @to + by } }

pub fn Span.covers(self, other: Span) -> Bool { @from <= other.from and other.to <= @to }

pub data Expression { span: Span, form: Form }

// A difference such as 3 − x is the sum of 3 and a negated x, so each term carries its own sign.
pub type Form =
  | number(Fraction)
  | unknown
  | bracket(Expression)
  | plus(Expression)
  | minus(Expression)
  | sum(Expression, Expression)
  | product(Expression, Expression)
  | quotient(Expression, Expression)

// What the expression comes to when the unknown is x, or none if that divides by zero.
pub spec fn Expression.value_at(self, x: Ratio) -> Ratio? {
  match @form {
    :number(number) => number.ratio()
    :unknown => x
    :bracket(inner) | :plus(inner) => inner.value_at(x)
    :minus(inner) => (try inner.value_at(x)).negated()
    :sum(a, b) => (try a.value_at(x)).plus(try b.value_at(x))
    :product(a, b) => (try a.value_at(x)).times(try b.value_at(x))
    :quotient(a, b) => {
      divisor = try b.value_at(x)
      if divisor.top == 0 { none } else { (try a.value_at(x)).times(divisor.inverse()) }
    }
  }
}

pub fn Expression.has_unknown(self) -> Bool {
  claim result or every x: Ratio { @value_at(x) == @value_at(Ratio { top: 0, bottom: 1 }) }

  match @form {
    :number(_) => false
    :unknown => true
    :bracket(inner) | :plus(inner) | :minus(inner) => inner.has_unknown()
    :sum(a, b) | :product(a, b) | :quotient(a, b) => a.has_unknown() or b.has_unknown()
  }
}

// Whether the unknown never multiplies itself, and is never in a divisor.
pub spec fn Expression.is_linear(self) -> Bool {
  match @form {
    :number(_) | :unknown => true
    :bracket(inner) | :plus(inner) | :minus(inner) => inner.is_linear()
    :sum(a, b) => a.is_linear() and b.is_linear()
    :product(a, b) => a.is_linear() and b.is_linear() and (a.is_level() or b.is_level())
    :quotient(a, b) => a.is_linear() and b.is_linear() and b.is_level()
  }
}

// A linear expression is constant if it's the same at 0 and at 1.
pub spec fn Expression.is_level(self) -> Bool {
  @value_at(Ratio { top: 0, bottom: 1 }) is some(first)
    and @value_at(Ratio { top: 1, bottom: 1 }) is some(second)
    and first.equals(second)
}

// How deeply it's nested, which shows that a recursion over it ends.
pub spec fn Expression.depth(self) -> Int {
  claim result >= 0

  match @form {
    :number(_) | :unknown => 0
    :bracket(inner) | :plus(inner) | :minus(inner) => inner.depth() + 1
    :sum(a, b) | :product(a, b) | :quotient(a, b) => max(a.depth(), b.depth()) + 1
  }
}
