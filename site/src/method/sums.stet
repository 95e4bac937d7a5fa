// Laws of adding up terms, which the proofs cite.
import ../algebra/expression { Expression }
import ../algebra/laws
import ../algebra/ratio { Ratio }
import ./draft { add_up_to }
import ./terms { Term, sum_at, sum_of_first }

proof fn sum_ignores_the_rest(front: [Term], back: [Term], count: Int, x: Ratio) {
  require 0 <= count <= front.size
  claim sum_of_first(front + back, count, x) == sum_of_first(front, count, x)

  if count > 0 { sum_ignores_the_rest(front, back, count - 1, x) }
}

pub proof fn sums_join(front: [Term], back: [Term], count: Int, x: Ratio) {
  require 0 <= count <= back.size
  claim sum_of_first(front + back, front.size + count, x)
    == sum_at(front, x).plus(sum_of_first(back, count, x))

  if count > 0 {
    sums_join(front, back, count - 1, x)
  } else {
    sum_ignores_the_rest(front, back, front.size, x)
  }
}

pub proof fn numbers_are_level(terms: [Term], side: Expression) {
  require add_up_to(terms, side)
  claim if every term in terms { term.body is :one } { side.is_level() }

  if every term in terms { term.body is :one } {
    (zero, one) = (Ratio { top: 0, bottom: 1 }, Ratio { top: 1, bottom: 1 })
    numbers_ignore_the_unknown(terms, terms.size, zero, one)
    (first, second) = (side.value_at(zero) else never, side.value_at(one) else never)
    laws.equals_compare_alike(first, sum_at(terms, zero), second)
  }
}

proof fn numbers_ignore_the_unknown(terms: [Term], count: Int, x: Ratio, y: Ratio) {
  require 0 <= count <= terms.size, every term in terms { term.body is :one }
  claim sum_of_first(terms, count, x) == sum_of_first(terms, count, y)

  if count > 0 { numbers_ignore_the_unknown(terms, count - 1, x, y) }
}
