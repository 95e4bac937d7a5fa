// Chooses the stretch of the number line to show. It works in exact fractions, so a solution of any
// size lands in the right place.
import ../algebra/fraction { Fraction, whole }

pub const intervals = 10

// The points take up at most this many intervals, which leaves room for a ray at either end.
const busy_intervals = 6

pub type Scale { start: Fraction, spacing: Fraction }
  // So the ticks rise from left to right.
  claim @spacing.ratio().top > 0

// Zero is always shown too.
pub fn Scale.new(points: [Fraction]) -> Scale {
  var low = whole(0), high = whole(0)
  for point in points {
    if point.compare(low) < 0 { low = point }
    if point.compare(high) > 0 { high = point }
  }

  spacing = spacing_for(high.minus(low))
  middle_tick = low.plus(high).plus(spacing).over(spacing.times(whole(2))).floor()
  Scale { start: middle_tick.minus(whole(intervals / 2)).times(spacing), spacing }
}

// The spacing is 1, 2 or 5 times a power of ten, and a whole number if the range is 1 or more.
fn spacing_for(range: Fraction) -> Fraction {
  claim result.ratio().top > 0

  var power = whole(1)
  while not range.is_zero() and range.compare(power) < 0 { power = power.over(whole(10)) }

  loop {
    invariant power.ratio().top > 0

    for digit in [1, 2, 5] {
      spacing = power.times(whole(digit))
      if range.compare(spacing.times(whole(busy_intervals))) <= 0 { return spacing }
    }

    power = power.times(whole(10))
  }
}

// How far along a number is, from 0 at the first tick to 1 at the last.
pub fn Scale.share(self, number: Fraction) -> F64 {
  share = number.minus(@start).over(@spacing.times(whole(intervals)))
  share.top.divide_to_float(share.bottom) else panic("the number is far off the scale")
}

// One label for each tick. Long ones are thinned out, by leaving some empty.
pub fn Scale.labels(self) -> List<Text> {
  ticks = List.filled_by(intervals + 1, index => @start.plus(@spacing.times(whole(index))))
  longest = ticks.map(tick => tick.written_as_decimal().char_count()).max() else 0
  stride = if longest <= 4 { 1 } else if longest <= 9 { 2 } else { intervals }
  ticks.map(tick => if tick.over(@spacing.times(whole(stride))).is_whole() {
    tick.written_as_decimal()
  } else {
    ""
  })
}
