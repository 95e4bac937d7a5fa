import ../reading/reader { read_line, read_rounded }

fn judged(before: Str, number: Str) -> Rounding {
  Rounding(read_line(before, 'x'), read_rounded("x ≈ {number}", 'x') else panic("not rounded"))
}

// "Right", or else what would have been.
fn correction(before: Str, number: Str) -> Text? {
  rounding = judged(before, number)
  if rounding.is_right() { "right" } else { rounding.right?.written() }
}

expect correction("3x = 1", each("0", "0.3", ".33", "00.333")) == "right"
expect correction("200x = 201", each("1", "1.0", "1.01", "1.005", "1.00500")) == "right"
expect correction("200x = 201", "1.00") == "1.01"
expect correction("8x = -1", each("-0.12", "0.13")) == "−0.13"
expect correction("2x = -5", "-2") == "−3"
expect correction("x = 9.995", "9.99") == "10.00"
expect correction("x = 1234", "1200") == "1234"

// Zero has no sign.
expect correction("x = -0.004", each("0.00", "-0.00")) == "right"
expect correction("x = -0.004", "-0.01") == "0.00"

expect correction(each("3x < 1", "3x >= 1", "x = x", "x = x + 1", "no solution"), "0.33") is none

test "a rounding is judged from the exact solution, however many digits it has" {
  expect correction("x = 0.4{"9".repeat(150)}", "1") == "0"
  expect correction("3x = 2", "0.{"6".repeat(154)}") == "0.{"6".repeat(153)}7"
  expect correction("2x = {"9".repeat(150)}", "5{"0".repeat(149)}") == "right"
}

expect judged("3x = 2", "0").explanation()
  == "To the nearest whole number, the solution of the step before is 1."

expect judged("3x = 2", "0.6").explanation()
  == "To 1 decimal place, the solution of the step before is 0.7."

type Places = Int where 0 <= it <= 6

// Long division, as at school: go up if the first digit that's dropped is 5 or more.
fn by_hand(top: Int, bottom: Int, places: Int) -> Int {
  var kept = top.abs() / bottom, left_over = top.abs() % bottom
  for _ in 0..places {
    kept = kept * 10 + left_over * 10 / bottom
    left_over = left_over * 10 % bottom
  }

  size = if left_over * 10 / bottom >= 5 { kept + 1 } else { kept }
  if top < 0 { -size } else { size }
}

fn typed(units: Int, places: Int) -> Text {
  (size, one) = (units.abs(), 10.pow(places))
  decimals: Text = if places == 0 { "" } else { ".{(size % one).zero_pad(places)}" }
  "{if units < 0 { "−" } else { "" }}{size / one}{decimals}"
}

test "what long division gives is right, and its neighbors are corrected to it" (
  top: i16,
  other: u8,
  places: Places,
) {
  // The first divisor often leaves exactly a half.
  for bottom in [2 * 10.pow(places), Int(other) + 1] {
    (line, units) = ("{bottom}x = {top}", by_hand(top, bottom, places))
    expect correction(line, typed(units, places)) == "right"
    for wrong in [units - 1, units + 1] {
      expect correction(line, typed(wrong, places)) == typed(units, places)
    }
  }
}
