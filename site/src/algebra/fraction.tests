fn decimal(text: Str) -> Fraction { Fraction.from_decimal(text) else panic("not a decimal") }

expect whole(6).over(whole(-4)).written() == "−3/2"
expect whole(0).over(whole(-4)) == whole(0)
expect whole(-7).over(whole(2)).floor() == whole(-4)
expect decimal("0.1").plus(decimal(".2")) == decimal("0.30")
expect decimal("0.3333333333333333333333") != whole(1).over(whole(3))
expect Fraction.from_decimal(each("", ".", "1.", "1.2.3", "-1")) is none
expect decimal("0.050").negated().written_as_decimal() == "−0.05"
expect whole(-30).written_as_decimal() == "−30"
expect whole(1).over(whole(8)).written_as_decimal() == "0.125"
expect whole(1).over(whole(6)).written_as_decimal() == "1/6"

test "numbers past 64 bits stay exact" {
  large = decimal("100000000000000000001")
  expect large.times(large).written() == "10000000000000000000200000000000000000001"
}

test "a fraction is in lowest terms" (top: i8, bottom: i8) {
  if bottom == 0 { return }
  fraction = whole(top).over(whole(bottom))
  (some(new_top), some(new_bottom)) =
    (fraction.top.to_int(), fraction.bottom.to_int()) else panic("both are small")
  for factor in 2..=128 { expect new_top % factor != 0 or new_bottom % factor != 0 }
}
