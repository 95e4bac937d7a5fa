// Brings an expression to the form (ax + b)/d.
import big { Integer }
import ./expression { Expression, Span }
import ./fraction { Fraction }
import ./laws
import ./ratio { Ratio }

pub type NotLinear = unknown_squared(Span) | unknown_in_divisor(Span) | zero_divisor(Span)

// The form (ax + b)/d.
pub type Linear { pub readonly a: Integer, pub readonly b: Integer, pub readonly d: Integer }
  claim @d.value() > 0

pub spec fn Linear.value_at(self, x: Ratio) -> Ratio {
  Ratio { top: @a.value() * x.top + @b.value() * x.bottom, bottom: @d.value() * x.bottom }
}

pub fn Linear.slope(self) -> Fraction { Fraction(@a, @d) }

pub fn Linear.constant(self) -> Fraction { Fraction(@b, @d) }

pub fn Linear.at(self, x: Fraction) -> Fraction { @slope().times(x).plus(@constant()) }

pub spec fn Linear.gives(self, value: Ratio?, x: Ratio) -> Bool {
  value is some(number) and number.equals(@value_at(x))
}

pub proof fn level_forms_have_no_slope(expression: Expression, form: Linear) {
  require every x: Ratio { form.gives(expression.value_at(x), x) }
  claim expression.is_level() == (form.a.value() == 0)

  (zero, one) = (Ratio { top: 0, bottom: 1 }, Ratio { top: 1, bottom: 1 })
  (first, second) = (expression.value_at(zero) else never, expression.value_at(one) else never)
  laws.equals_compare_alike(first, form.value_at(zero), second)
  laws.equals_compare_alike(second, form.value_at(one), form.value_at(zero))
}

pub fn linear_form(expression: Expression) -> Linear fails NotLinear {
  claim if succeeds { expression.is_linear() }
  claim if succeeds {
    every x: Ratio { result.gives(expression.value_at(x), x) }
  }

  (zero, one) = (Integer.from_int(0), Integer.from_int(1))
  match expression.form {
    :number(number) => Linear { a: zero, b: number.top, d: number.bottom }
    :unknown => Linear { a: one, b: zero, d: one }
    :bracket(inner) | :plus(inner) => linear_form(inner)
    :minus(inner) => linear_form(inner).negated()
    :sum(first, second) => {
      (left, right) = (linear_form(first), linear_form(second))
      sum = left.plus(right)
      prove every x: Ratio { sum.gives(expression.value_at(x), x) } by {
        laws.equals_add_alike(
          first.value_at(x) else never,
          left.value_at(x),
          second.value_at(x) else never,
          right.value_at(x),
          sum.value_at(x),
        )
      }

      sum
    }
    :product(first, second) => {
      (left, right) = (linear_form(first), linear_form(second))
      if not left.a.is_zero() and not right.a.is_zero() {
        fail NotLinear.unknown_squared(expression.span)
      }

      product = left.times(right)
      proof level_forms_have_no_slope(first, left)
      proof level_forms_have_no_slope(second, right)
      prove every x: Ratio { product.gives(expression.value_at(x), x) } by {
        laws.equals_multiply_alike(
          first.value_at(x) else never,
          left.value_at(x),
          second.value_at(x) else never,
          right.value_at(x),
          product.value_at(x),
        )
      }

      product
    }
    :quotient(first, second) => {
      (dividend, divisor) = (linear_form(first), linear_form(second))
      if not divisor.a.is_zero() { fail NotLinear.unknown_in_divisor(second.span) }
      if divisor.b.is_zero() { fail NotLinear.zero_divisor(second.span) }
      inverse = divisor.inverse()
      quotient = dividend.times(inverse)
      proof level_forms_have_no_slope(second, divisor)
      prove every x: Ratio { quotient.gives(expression.value_at(x), x) } by {
        below = second.value_at(x) else never
        laws.equals_invert_alike(below, divisor.value_at(x), inverse.value_at(x))

        // Dividing is multiplying by that inverse.
        laws.equals_multiply_alike(
          first.value_at(x) else never,
          dividend.value_at(x),
          below.inverse(),
          inverse.value_at(x),
          quotient.value_at(x),
        )
      }

      quotient
    }
  }
}

pub fn Linear.negated(self) -> Linear {
  claim every x: Ratio { result.value_at(x) == @value_at(x).negated() }

  Linear { a: @a.neg(), b: @b.neg(), d: @d }
}

pub fn Linear.plus(self, other: Linear) -> Linear {
  claim every x: Ratio {
    result.value_at(x).equals(@value_at(x).plus(other.value_at(x)))
  }

  Linear {
    a: @a.mul(other.d).add(other.a.mul(@d)),
    b: @b.mul(other.d).add(other.b.mul(@d)),
    d: @d.mul(other.d),
  }
}

fn Linear.times(self, other: Linear) -> Linear {
  proved require @a.value() == 0 or other.a.value() == 0
  claim every x: Ratio {
    result.value_at(x).equals(@value_at(x).times(other.value_at(x)))
  }

  Linear { a: @a.mul(other.b).add(@b.mul(other.a)), b: @b.mul(other.b), d: @d.mul(other.d) }
}

fn Linear.inverse(self) -> Linear {
  proved require @a.value() == 0 and @b.value() != 0
  claim every x: Ratio { result.value_at(x).equals(@value_at(x).inverse()) }

  Linear { a: @a, b: if @b.sign() < 0 { @d.neg() } else { @d }, d: @b.abs() }
}
