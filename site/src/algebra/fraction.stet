// Exact fractions of any size, so that nothing is ever rounded and nothing overflows.
import big { Integer }
import ./laws
import ./ratio { Ratio }

pub type Fraction { pub readonly top: Integer, pub readonly bottom: Integer }
  claim @bottom.value() > 0

pub spec fn Fraction.ratio(self) -> Ratio { Ratio { top: @top.value(), bottom: @bottom.value() } }

// Returns top/bottom in lowest terms.
pub fn Fraction.new(top: Integer, bottom: Integer) -> Fraction {
  require not bottom.is_zero()
  claim result.top.value() * bottom.value() == top.value() * result.bottom.value()

  if bottom.sign() < 0 { reduced(top.neg(), bottom.neg()) } else { reduced(top, bottom) }
}

fn reduced(top: Integer, bottom: Integer) -> Fraction {
  proved require bottom.value() > 0
  claim result.top.value() * bottom.value() == top.value() * result.bottom.value()

  // The library's gcd isn't proved, so the value relies only on both divisions being exact.
  common = top.magnitude.gcd(bottom.magnitude).to_integer()
  match (exact_quotient(top, common), exact_quotient(bottom, common)) {
    (some(new_top), some(new_bottom)) => Fraction { top: new_top, bottom: new_bottom }
    else => Fraction { top, bottom }
  }
}

fn exact_quotient(number: Integer, divisor: Integer) -> Integer? {
  claim if result is some(quotient) { quotient.value() * divisor.value() == number.value() }

  division = try number.div_rem_truncated(divisor)
  if division.remainder.is_zero() { division.quotient } else { none }
}

pub fn Fraction.from_integer(number: Integer) -> Fraction {
  Fraction { top: number, bottom: Integer.from_int(1) }
}

pub fn whole(number: Int) -> Fraction {
  claim result.ratio() == Ratio { top: number, bottom: 1 }

  Fraction.from_integer(Integer.from_int(number))
}

pub fn Fraction.is_zero(self) -> Bool { @top.is_zero() }

pub fn Fraction.is_negative(self) -> Bool { @top.sign() < 0 }

pub fn Fraction.is_whole(self) -> Bool {
  claim result == (@ratio().bottom == 1)

  @bottom.compare(Integer.from_int(1)) == 0
}

pub fn Fraction.negated(self) -> Fraction { Fraction { top: @top.neg(), bottom: @bottom } }

pub fn Fraction.abs(self) -> Fraction { Fraction { top: @top.abs(), bottom: @bottom } }

pub fn Fraction.plus(self, other: Fraction) -> Fraction {
  claim result.ratio().equals(@ratio().plus(other.ratio()))

  Fraction(@top.mul(other.bottom).add(other.top.mul(@bottom)), @bottom.mul(other.bottom))
}

pub fn Fraction.minus(self, other: Fraction) -> Fraction { @plus(other.negated()) }

pub fn Fraction.times(self, other: Fraction) -> Fraction {
  claim result.ratio().equals(@ratio().times(other.ratio()))

  Fraction(@top.mul(other.top), @bottom.mul(other.bottom))
}

pub fn Fraction.over(self, divisor: Fraction) -> Fraction {
  require not divisor.is_zero()
  claim result.ratio().times(divisor.ratio()).equals(@ratio())

  Fraction(@top.mul(divisor.bottom), @bottom.mul(divisor.top))
}

pub fn Fraction.halfway_to(self, high: Fraction) -> Fraction {
  claim if @ratio().is_below(high.ratio()) {
    @ratio().is_below(result.ratio()) and result.ratio().is_below(high.ratio())
  }

  top = @top.mul(high.bottom).add(high.top.mul(@bottom))
  bottom = @bottom.mul(high.bottom).mul_int(2)
  middle = Fraction(top, bottom)
  proof {
    unreduced = Ratio { top: top.value(), bottom: bottom.value() }
    if @ratio().is_below(high.ratio()) { laws.mean_is_between(@ratio(), high.ratio(), unreduced) }
    laws.equals_compare_alike(middle.ratio(), unreduced, @ratio())
  }

  middle
}

// Returns -1, 0 or 1, as this is below, equal to or above the other.
pub fn Fraction.compare(self, other: Fraction) -> Int {
  claim (result < 0) == @ratio().is_below(other.ratio())
  claim (result == 0) == @ratio().equals(other.ratio())

  @top.mul(other.bottom).compare(other.top.mul(@bottom))
}

pub fn Fraction.floor(self) -> Fraction {
  division = @top.div_rem_floor(@bottom) else panic("a denominator is never zero")
  Fraction.from_integer(division.quotient)
}

// Reads digits with an optional decimal point, such as "12", "0.25" or ".5".
pub fn Fraction.from_decimal(text: Str) -> Fraction? {
  (units, after_point) = text.cut('.')
  if after_point == "" { return none }
  places = after_point else ""
  digits = try big.Nat.parse_decimal("{units}{places}")
  Fraction(digits.to_integer(), power_of_ten(places.size))
}

pub fn power_of_ten(exponent: Size) -> Integer { Integer.from_int(10).pow(exponent) }

// The number of digits after the decimal point, or none if they go on forever.
pub fn Fraction.decimal_places(self) -> Size? {
  for places in 0..@bottom.magnitude.bit_length() {
    if exact_quotient(power_of_ten(places), @bottom) is not none { return places }
  }

  none
}

// Writes the number as in "−7/2".
pub fn Fraction.written(self) -> Text {
  claim result == @ratio().numeral()

  numerator = "{sign_text(@top)}{@top.abs()}"
  if @is_whole() { numerator } else { "{numerator}/{@bottom}" }
}

// Writes the number as in "−3.5", or as a fraction if no decimal is exact.
pub fn Fraction.written_as_decimal(self) -> Text {
  places = @decimal_places() else return @written()
  if places == 0 { return @written() }
  shifted = @times(Fraction.from_integer(power_of_ten(places)))
  with_point(shifted.top, places)
}

// Writes a number that's counted in units of its last decimal place, so -10 and 2 give "−0.10".
pub fn with_point(units: Integer, places: Size) -> Text {
  digits = "{units.abs()}".pad_start(places + 1, fill: '0')
  point = digits.size - places
  unsigned = if places == 0 { digits } else { "{digits[..point]}.{digits[point..]}" }
  "{sign_text(units)}{unsigned}"
}

fn sign_text(number: Integer) -> Str {
  if number.sign() < 0 { "−" } else { "" }
}
