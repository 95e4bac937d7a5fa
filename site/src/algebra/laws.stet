// Laws of arithmetic that the proofs cite.
import ./ratio { Ratio }

// Equal numbers compare alike with a third, however they're written.
pub proof fn equals_compare_alike(a: Ratio, b: Ratio, other: Ratio) {
  require a.equals(b)
  claim a.is_below(other) == b.is_below(other)
  claim other.is_below(a) == other.is_below(b)
}

pub proof fn order_is_transitive(a: Ratio, b: Ratio, other: Ratio) {
  require a.is_below(b)
  claim a.is_below(other) or other.is_below(b)
}

// Multiplying by a positive number keeps the order, and by a negative one reverses it.
pub proof fn order_of_products(factor: Ratio, a: Ratio, b: Ratio) {
  require factor.top != 0
  claim factor.times(a).is_below(factor.times(b))
    == if factor.top > 0 { a.is_below(b) } else { b.is_below(a) }
  claim factor.times(a).equals(factor.times(b)) == a.equals(b)

  // Cross-multiplied, both products have the same factor, which has the sign of `factor`.
  order_of_whole_products(factor.top * factor.bottom, a.top * b.bottom, b.top * a.bottom)
}

proof fn order_of_whole_products(factor: Int, a: Int, b: Int) {
  require factor != 0
  claim (factor * a < factor * b) == if factor > 0 { a < b } else { b < a }
  claim (factor * a == factor * b) == (a == b)
}

pub proof fn mean_is_between(low: Ratio, high: Ratio, mean: Ratio) {
  require low.is_below(high)
  require mean.top == low.plus(high).top, mean.bottom == 2 * low.plus(high).bottom
  claim low.is_below(mean) and mean.is_below(high)
}

// Whether x and the sample compare alike with both a and b.
pub spec fn is_placed_like(x: Ratio, sample: Ratio, a: Ratio, b: Ratio) -> Bool {
  x.is_below(a) == sample.is_below(a)
    and a.is_below(x) == a.is_below(sample)
    and x.is_below(b) == sample.is_below(b)
    and b.is_below(x) == b.is_below(sample)
}

// Two numbers cut the line into five places: the two of them, and the stretches around them.
pub proof fn five_places(
  x: Ratio,
  below: Ratio,
  low: Ratio,
  middle: Ratio,
  high: Ratio,
  above: Ratio,
) {
  require below.is_below(low), not high.is_below(low), high.is_below(above)
  require if low.is_below(high) { low.is_below(middle) and middle.is_below(high) }
  claim is_placed_like(x, low, low, high)
    or is_placed_like(x, high, low, high)
    or is_placed_like(x, below, low, high)
    or is_placed_like(x, middle, low, high)
    or is_placed_like(x, above, low, high)

  // The lowest sample is below both numbers.
  order_is_transitive(below, low, high)
}

pub proof fn equals_add_alike(a: Ratio, same_a: Ratio, b: Ratio, same_b: Ratio, sum: Ratio) {
  require a.equals(same_a), b.equals(same_b), sum.equals(same_a.plus(same_b))
  claim a.plus(b).equals(sum)
}

pub proof fn equals_multiply_alike(
  a: Ratio,
  same_a: Ratio,
  b: Ratio,
  same_b: Ratio,
  product: Ratio,
) {
  require a.equals(same_a), b.equals(same_b), product.equals(same_a.times(same_b))
  claim a.times(b).equals(product)
}

pub proof fn equals_invert_alike(a: Ratio, same_a: Ratio, inverse: Ratio) {
  require a.equals(same_a), same_a.top != 0, inverse.equals(same_a.inverse())
  claim a.top != 0 and a.inverse().equals(inverse)
}

// Two numbers compare as their difference does with zero.
pub proof fn order_by_difference(a: Ratio, b: Ratio, difference: Ratio) {
  require difference.equals(a.plus(b.negated()))
  claim a.is_below(b) == (difference.top < 0)
  claim b.is_below(a) == (difference.top > 0)
}

pub proof fn products_distribute(a: Ratio, b: Ratio, sum: Ratio, factor: Ratio) {
  require sum.equals(a.plus(b))
  claim sum.times(factor).equals(a.times(factor).plus(b.times(factor)))
}

// Raising either part of a sum raises the sum by as much.
pub proof fn rise_carries(part: Ratio, raised: Ratio, rise: Ratio, other: Ratio) {
  require raised.equals(part.plus(rise))
  claim raised.plus(other).equals(part.plus(other).plus(rise))
  claim other.plus(raised).equals(other.plus(part).plus(rise))
}
