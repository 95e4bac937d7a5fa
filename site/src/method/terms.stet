// A side of a line as the method sees it: a list of terms, each a coefficient times something.
import ../algebra/expression { Expression, Span }
import ../algebra/fraction { Fraction, whole }
import ../algebra/linear { Linear, linear_form }

pub type Body = one | unknown | bracket(List<Term>)

// How a coefficient that isn't whole is written: x/2, (1/2)x or 0.5x.
pub type Notation = stacked | in_front | decimal

// Both spans are in the line that the term was read from.
pub data Term {
  coefficient: Fraction,
  body: Body,
  notation: Notation = :stacked,
  span: Span,
  body_span: Span,
}

// The side has to come from a Line, so that it's linear.
pub fn terms_of(side: Expression) -> List<Term> { side.terms().map(term => term_of(term)) }

pub fn form_of(part: Expression) -> Linear {
  linear_form(part) catch _ { panic("every part of a Line is linear") }
}

fn term_of(expression: Expression) -> Term {
  span = expression.span
  unit = Term { coefficient: whole(1), body: :one, span, body_span: span }
  term = match expression.form {
    :number(number) => Term {
      ..unit,
      coefficient: number,
      notation: if number.is_whole() { :stacked } else { :decimal },
    }
    :unknown => Term { ..unit, body: :unknown }
    :sum(_, _) => Term { ..unit, body: :bracket(terms_of(expression)) }
    :bracket(inner) if inner.form is :sum(_, _) => Term { ..term_of(inner), body_span: span }
    :bracket(inner) | :plus(inner) => term_of(inner)
    :minus(inner) => term_of(inner).negated()
    :product(first, second) => product_of(first, second)
    :quotient(dividend, divisor) =>
      term_of(dividend).times(whole(1).over(form_of(divisor).constant()))
  }

  Term { ..term, span }
}

fn product_of(first: Expression, second: Expression) -> Term {
  (a, b) = (term_of(first), term_of(second))

  // At least one factor is constant. If both are, as in (2 + 3) × 4, a bracket is kept.
  keeps_first = b.body is :one or not form_of(first).slope().is_zero()
  kept = if keeps_first { a } else { b }
  factor = form_of(if keeps_first { second } else { first }).constant()
  notation: Notation = if a.is_decimal() or b.is_decimal() {
    :decimal
  } else if factor.is_whole() {
    kept.notation
  } else {
    :in_front
  }

  Term { ..kept.times(factor), notation }
}

pub fn Term.times(self, factor: Fraction) -> Term {
  Term { ..self, coefficient: @coefficient.times(factor) }
}

pub fn Term.negated(self) -> Term { @times(whole(-1)) }

pub fn Term.is_decimal(self) -> Bool {
  @notation == :decimal and @coefficient.decimal_places() is not none
}

pub fn Term.has_unknown(self) -> Bool {
  match @body {
    :one => false
    :unknown => true
    :bracket(inside) => inside.any(term => term.has_unknown())
  }
}

// Where the coefficient was written, with its sign. It's empty for a bare x.
pub fn Term.coefficient_span(self) -> Span { Span { from: @span.from, to: @body_span.from } }

// Writes the term as it would start a line, as in "−2x/3".
pub fn Term.written(self, letter: Char) -> Text {
  "{if @coefficient.is_negative() { "−" } else { "" }}{@unsigned(letter)}"
}

// Writes the term as it would follow another, as in "+ 2x/3".
pub fn Term.written_after(self, letter: Char) -> Text {
  "{if @coefficient.is_negative() { "−" } else { "+" }} {@unsigned(letter)}"
}

pub fn Term.unsigned(self, letter: Char) -> Text {
  size = @coefficient.abs()
  number = if @is_decimal() { size.written_as_decimal() } else { size.written() }
  body = match @body {
    :one => return number
    :unknown => "{letter}"
    :bracket(inside) => "({written_sum(inside, letter)})"
  }

  if size == whole(1) { return body }
  if size.is_whole() or @is_decimal() { return "{number}{body}" }
  if @notation == :in_front { return "({number}){body}" }
  if size.top.to_int() == 1 { "{body}/{size.bottom}" } else { "{size.top}{body}/{size.bottom}" }
}

fn written_sum(terms: [Term], letter: Char) -> Text {
  [first, ..] = terms else return "0"
  first.written(letter) + terms[1..].map(term => " {term.written_after(letter)}").join("")
}
