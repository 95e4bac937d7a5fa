// Generated problems, and a plain model of them that knows nothing of the reader or the method.
import ../algebra/fraction { Fraction, whole }
import ../algebra/relation { Relation }

pub type Digit = Int where -9 <= it <= 9
pub type Divisor = Int where -6 <= it <= 6 and it != 0

pub type Shape =
  | unknown
  | number(Digit)
  | tenths(Digit, Shape)
  | multiple(Digit, Shape)
  | part(Shape, Divisor)
  | between_sums(Digit, Shape, Digit)
  | over_fraction(Shape, Divisor, Divisor)
  | sum(Shape, Shape)
  | difference(Shape, Shape)

pub data Problem { left: Shape, relation: Relation, right: Shape }

pub fn Problem.typed(self) -> Text { "{@left.typed()} {@relation.symbol} {@right.typed()}" }

pub fn Problem.is_true_at(self, x: Fraction) -> Bool { @relation.holds(@left.at(x), @right.at(x)) }

fn Shape.typed(self) -> Text {
  match self {
    :unknown => "x"
    :number(n) => "{n}"
    :tenths(n, inner) => "0.{n.abs()}*{inner.grouped()}"
    :multiple(n, inner) => "{n}{inner.grouped()}"
    :part(inner, n) => "{inner.grouped()}/{n}"
    :between_sums(m, inner, n) => "(x - x + {m}){inner.grouped()}({n} + 1)"
    :over_fraction(inner, m, n) => "{inner.grouped()} ÷ ({m}/{n})"
    :sum(a, b) => "{a.typed()} + {b.typed()}"
    :difference(a, b) => "{a.typed()} - {b.grouped()}"
  }
}

fn Shape.grouped(self) -> Text {
  if self is :unknown { "x" } else { "({@typed()})" }
}

fn Shape.at(self, x: Fraction) -> Fraction {
  match self {
    :unknown => x
    :number(n) => whole(n)
    :tenths(n, inner) => inner.at(x).times(whole(n.abs())).over(whole(10))
    :multiple(n, inner) => inner.at(x).times(whole(n))
    :part(inner, n) => inner.at(x).over(whole(n))
    :between_sums(m, inner, n) => inner.at(x).times(whole(m * (n + 1)))
    :over_fraction(inner, m, n) => inner.at(x).times(whole(n)).over(whole(m))
    :sum(a, b) => a.at(x).plus(b.at(x))
    :difference(a, b) => a.at(x).minus(b.at(x))
  }
}
