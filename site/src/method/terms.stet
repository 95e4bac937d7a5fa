// A side of a line as the method sees it: a list of terms, each a coefficient times something.
import ../algebra/expression { Expression, Form, Span }
import ../algebra/fraction { Fraction, whole }
import ../algebra/laws
import ../algebra/linear { Linear, level_forms_have_no_slope, linear_form }
import ../algebra/ratio { Ratio }
import ./sums { sums_join }

pub type Body = one | unknown | bracket(List<Term>)

// How a coefficient that isn't whole is written: x/2, (1/2)x or 0.5x.
pub type Notation = stacked | in_front | decimal

// Both spans are in the line that the term was read from.
pub data Term {
  coefficient: Fraction,
  body: Body,
  notation: Notation = :stacked,
  span: Span,
  body_span: Span,
}

pub spec fn Term.value_at(self, x: Ratio) -> Ratio { @coefficient.ratio().times(@body.value_at(x)) }

pub spec fn Body.value_at(self, x: Ratio) -> Ratio {
  match self {
    :one => Ratio { top: 1, bottom: 1 }
    :unknown => x
    :bracket(inside) => sum_of_first(inside, inside.size, x)
  }
}

pub spec fn sum_of_first(terms: [Term], count: Int, x: Ratio) -> Ratio {
  require 0 <= count <= terms.size

  if count == 0 { return Ratio { top: 0, bottom: 1 } }
  sum_of_first(terms, count - 1, x).plus(terms[count - 1].value_at(x))
}

pub spec fn sum_at(terms: [Term], x: Ratio) -> Ratio { sum_of_first(terms, terms.size, x) }

pub spec fn have_same_sum(first: [Term], second: [Term]) -> Bool {
  every x: Ratio { sum_at(first, x).equals(sum_at(second, x)) }
}

// How many terms it's made of, counting itself.
spec fn Term.size(self) -> Int {
  claim result > 0

  if @body is :bracket(inside) { 1 + inside.sum(term => term.size()) } else { 1 }
}

// This says nothing of an expression that isn't linear, and a Line has none of those.
pub spec fn comes_to(part: Expression, x: Ratio, value: Ratio) -> Bool {
  not part.is_linear() or (part.value_at(x) is some(own) and own.equals(value))
}

// The side has to come from a Line, so that it's linear.
pub fn terms_of(side: Expression) -> List<Term> {
  decreases (side.depth(), if side.form is :sum(_, _) { 0 } else { 2 })
  claim result.size > 0
  claim every x: Ratio { comes_to(side, x, sum_at(result, x)) }

  :sum(first, second) = side.form else return [term_of(side)]
  (front, back) = (terms_of(first), terms_of(second))
  prove every x: Ratio { comes_to(side, x, sum_at(front + back, x)) } by {
    sums_join(front, back, back.size, x)
  }

  front + back
}

pub fn form_of(part: Expression) -> Linear {
  claim every x: Ratio { result.gives(part.value_at(x), x) }
  claim part.is_level() == (result.a.value() == 0) by { level_forms_have_no_slope(part, result) }

  linear_form(part) catch _ { panic("every part of a Line is linear") }
}

pub fn constant_of(part: Expression) -> Fraction {
  claim every x: Ratio {
    part.value_at(x) is some(own) and (not part.is_level() or own.equals(result.ratio()))
  }

  form_of(part).constant()
}

fn term_of(expression: Expression) -> Term {
  decreases (expression.depth(), 1)
  claim every x: Ratio { comes_to(expression, x, result.value_at(x)) }

  span = expression.span
  unit = Term { coefficient: whole(1), body: :one, span, body_span: span }
  term = match expression.form {
    :number(number) => Term {
      ..unit,
      coefficient: number,
      notation: if number.is_whole() { :stacked } else { :decimal },
    }
    :unknown => Term { ..unit, body: :unknown }
    :sum(_, _) => Term { ..unit, body: :bracket(terms_of(expression)) }
    :bracket(inner) if inner.form is :sum(_, _) => Term { ..term_of(inner), body_span: span }
    :bracket(inner) | :plus(inner) => term_of(inner)
    :minus(inner) => term_of(inner).negated()
    :product(first, second) => product_of(first, second)
    :quotient(dividend, divisor) => quotient_of(dividend, divisor)
  }

  Term { ..term, span }
}

spec fn unplaced(form: Form) -> Expression { Expression { span: Span { from: 0, to: 0 }, form } }

fn quotient_of(dividend: Expression, divisor: Expression) -> Term {
  decreases (dividend.depth(), 2)
  claim every x: Ratio {
    comes_to(unplaced(:quotient(dividend, divisor)), x, result.value_at(x))
  }

  (term, constant) = (term_of(dividend), constant_of(divisor))
  inverse = whole(1).over(constant)
  quotient = term.times(inverse)
  prove every x: Ratio {
    comes_to(unplaced(:quotient(dividend, divisor)), x, quotient.value_at(x))
  } by {
    (above, below) = (dividend.value_at(x) else never, divisor.value_at(x) else never)
    laws.equals_invert_alike(below, constant.ratio(), inverse.ratio())
    laws.equals_multiply_alike(
      above,
      term.value_at(x),
      below.inverse(),
      inverse.ratio(),
      quotient.value_at(x),
    )
  }

  quotient
}

fn product_of(first: Expression, second: Expression) -> Term {
  decreases (max(first.depth(), second.depth()), 2)
  claim every x: Ratio {
    comes_to(unplaced(:product(first, second)), x, result.value_at(x))
  }

  (a, b) = (term_of(first), term_of(second))

  // At least one factor is constant. If both are, as in (2 + 3) × 4, a bracket is kept.
  keeps_first = b.body is :one or not form_of(first).slope().is_zero()
  kept = if keeps_first { a } else { b }
  factor = constant_of(if keeps_first { second } else { first })
  product = kept.times(factor)
  prove if second.is_linear() and b.body is :one { second.is_level() } by {
    (zero, one) = (Ratio { top: 0, bottom: 1 }, Ratio { top: 1, bottom: 1 })
    laws.equals_compare_alike(
      second.value_at(zero) else never,
      b.value_at(zero),
      second.value_at(one) else never,
    )
  }

  prove every x: Ratio {
    comes_to(unplaced(:product(first, second)), x, product.value_at(x))
  } by {
    (left, right) = (first.value_at(x) else never, second.value_at(x) else never)
    if keeps_first {
      laws.equals_multiply_alike(left, a.value_at(x), right, factor.ratio(), product.value_at(x))
    } else {
      laws.equals_multiply_alike(left, factor.ratio(), right, b.value_at(x), product.value_at(x))
    }
  }

  notation: Notation = if a.is_decimal() or b.is_decimal() {
    :decimal
  } else if factor.is_whole() {
    kept.notation
  } else {
    :in_front
  }

  Term { ..product, notation }
}

pub spec fn Term.is_multiple(self, of: Term, factor: Ratio) -> Bool {
  @body == of.body and @coefficient.ratio().equals(of.coefficient.ratio().times(factor))
}

pub spec fn are_multiples(products: [Term], terms: [Term], factor: Ratio) -> Bool {
  products.size == terms.size
    and every index, term in terms { products[index].is_multiple(term, factor) }
}

pub fn Term.times(self, factor: Fraction) -> Term {
  claim result.is_multiple(self, factor.ratio())
  claim every x: Ratio {
    result.value_at(x).equals(@value_at(x).times(factor.ratio()))
  }

  Term { ..self, coefficient: @coefficient.times(factor) }
}

pub fn Term.negated(self) -> Term {
  claim every x: Ratio { result.value_at(x) == @value_at(x).negated() }

  Term { ..self, coefficient: @coefficient.negated() }
}

pub fn Term.is_decimal(self) -> Bool {
  @notation == :decimal and @coefficient.decimal_places() is not none
}

pub fn Term.has_unknown(self) -> Bool {
  claim if @body is :one | :unknown { result == (@body is :unknown) }

  match @body {
    :one => false
    :unknown => true
    :bracket(inside) => inside.any(term => term.has_unknown())
  }
}

// Where the coefficient was written, with its sign. It's empty for a bare x.
pub fn Term.coefficient_span(self) -> Span { Span { from: @span.from, to: @body_span.from } }

// Writes the term as it would start a line, as in "−2x/3".
pub fn Term.written(self, letter: Char) -> Text {
  decreases (@size(), 1)

  "{if @coefficient.is_negative() { "−" } else { "" }}{@unsigned(letter)}"
}

// Writes the term as it would follow another, as in "+ 2x/3".
pub fn Term.written_after(self, letter: Char) -> Text {
  decreases (@size(), 1)

  "{if @coefficient.is_negative() { "−" } else { "+" }} {@unsigned(letter)}"
}

pub fn Term.unsigned(self, letter: Char) -> Text {
  decreases (@size(), 0)

  size = @coefficient.abs()
  number = if @is_decimal() { size.written_as_decimal() } else { size.written() }
  body = match @body {
    :one => return number
    :unknown => "{letter}"
    :bracket(inside) => "({written_sum(inside, letter)})"
  }

  if size == whole(1) { return body }
  if size.is_whole() or @is_decimal() { return "{number}{body}" }
  if @notation == :in_front { return "({number}){body}" }
  if size.top.to_int() == 1 { "{body}/{size.bottom}" } else { "{size.top}{body}/{size.bottom}" }
}

fn written_sum(terms: [Term], letter: Char) -> Text {
  decreases (terms.sum(term => term.size()), 2)

  [first, ..] = terms else return "0"
  first.written(letter) + terms[1..].map(term => " {term.written_after(letter)}").join("")
}
