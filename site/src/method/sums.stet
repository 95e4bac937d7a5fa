// Laws of adding up terms, which the proofs cite.
import ../algebra/ratio { Ratio }
import ./terms { Term, sum_at, sum_of_first }

proof fn sum_ignores_the_rest(front: [Term], back: [Term], count: Int, x: Ratio) {
  require 0 <= count <= front.size
  claim sum_of_first(front + back, count, x) == sum_of_first(front, count, x)

  if count > 0 { sum_ignores_the_rest(front, back, count - 1, x) }
}

pub proof fn sums_join(front: [Term], back: [Term], count: Int, x: Ratio) {
  require 0 <= count <= back.size
  claim sum_of_first(front + back, front.size + count, x)
    == sum_at(front, x).plus(sum_of_first(back, count, x))

  if count > 0 {
    sums_join(front, back, count - 1, x)
  } else {
    sum_ignores_the_rest(front, back, front.size, x)
  }
}
