// Laws of adding up terms, which the proofs cite.
import ../algebra/expression { Expression }
import ../algebra/laws
import ../algebra/ratio { Ratio }
import ./draft { Entry, add_up_to, terms_in }
import ./terms { Term, have_same_sum, sum_at, sum_of_first }

proof fn sum_ignores_the_rest(front: [Term], back: [Term], count: Int, x: Ratio) {
  require 0 <= count <= front.size
  claim sum_of_first(front + back, count, x) == sum_of_first(front, count, x)

  if count > 0 { sum_ignores_the_rest(front, back, count - 1, x) }
}

pub proof fn sums_join(front: [Term], back: [Term], count: Int, x: Ratio) {
  require 0 <= count <= back.size
  claim sum_of_first(front + back, front.size + count, x)
    == sum_at(front, x).plus(sum_of_first(back, count, x))

  if count > 0 {
    sums_join(front, back, count - 1, x)
  } else {
    sum_ignores_the_rest(front, back, front.size, x)
  }
}

pub proof fn numbers_are_level(terms: [Term], side: Expression) {
  require add_up_to(terms, side)
  claim if every term in terms { term.body is :one } { side.is_level() }

  if every term in terms { term.body is :one } {
    (zero, one) = (Ratio { top: 0, bottom: 1 }, Ratio { top: 1, bottom: 1 })
    numbers_ignore_the_unknown(terms, terms.size, zero, one)
  }
}

proof fn numbers_ignore_the_unknown(terms: [Term], count: Int, x: Ratio, y: Ratio) {
  require 0 <= count <= terms.size, every term in terms { term.body is :one }
  claim sum_of_first(terms, count, x) == sum_of_first(terms, count, y)

  if count > 0 { numbers_ignore_the_unknown(terms, count - 1, x, y) }
}

pub proof fn same_sums_chain(first: [Term], second: [Term], third: [Term]) {
  require have_same_sum(first, second), have_same_sum(second, third)
  claim have_same_sum(first, third)
}

proof fn sum_grows(terms: [Term], term: Term, x: Ratio) {
  claim sum_at(terms + [term], x) == sum_at(terms, x).plus(term.value_at(x))

  sum_ignores_the_rest(terms, [term], terms.size, x)
}

pub proof fn same_sums_grow_alike(first: [Term], second: [Term], term: Term) {
  require have_same_sum(first, second)
  claim have_same_sum(first + [term], second + [term])

  prove every x: Ratio { sum_at(first + [term], x).equals(sum_at(second + [term], x)) } by {
    sum_grows(first, term, x)
    sum_grows(second, term, x)
  }
}

// Adding a term's coefficient to a like term's is as good as writing it at the end.
pub proof fn merging_keeps_the_sum(terms: [Term], merged: [Term], index: Int, term: Term) {
  require 0 <= index < terms.size, merged.size == terms.size
  require every other in 0..terms.size { other == index or merged[other] == terms[other] }
  require terms[index].body == term.body, merged[index].body == term.body
  require merged[index].coefficient.ratio()
    .equals(terms[index].coefficient.ratio().plus(term.coefficient.ratio()))
  claim have_same_sum(merged, terms + [term])

  prove every x: Ratio { sum_at(merged, x).equals(sum_at(terms + [term], x)) } by {
    sum_grows(terms, term, x)
    laws.products_distribute(
      terms[index].coefficient.ratio(),
      term.coefficient.ratio(),
      merged[index].coefficient.ratio(),
      term.body.value_at(x),
    )
    sum_follows_a_term(terms, merged, index, term.value_at(x), terms.size, x)
  }
}

proof fn sum_follows_a_term(
  terms: [Term],
  raised: [Term],
  index: Int,
  rise: Ratio,
  count: Int,
  x: Ratio,
) {
  require 0 <= index < terms.size, 0 <= count <= terms.size, raised.size == terms.size
  require every other in 0..terms.size { other == index or raised[other] == terms[other] }
  require raised[index].value_at(x).equals(terms[index].value_at(x).plus(rise))
  claim if count <= index {
    sum_of_first(raised, count, x) == sum_of_first(terms, count, x)
  } else {
    sum_of_first(raised, count, x).equals(sum_of_first(terms, count, x).plus(rise))
  }

  if count > 0 {
    last = count - 1
    sum_follows_a_term(terms, raised, index, rise, last, x)
    (sum, value) = (sum_of_first(terms, last, x), terms[last].value_at(x))
    if last == index {
      laws.rise_carries(value, raised[last].value_at(x), rise, sum)
    }
  }
}

pub proof fn dropping_zeros_keeps_the_sum(entries: [Entry], keep: fn(Entry) -> Bool) {
  require every entry in entries { keep(entry) or entry.term.coefficient.ratio().top == 0 }
  claim have_same_sum(terms_in(entries.filter(keep)), terms_in(entries))

  if entries.last() is some(last) {
    earlier = entries[..entries.size - 1]
    kept = terms_in(earlier.filter(keep))
    dropping_zeros_keeps_the_sum(earlier, keep)
    same_sums_grow_alike(kept, terms_in(earlier), last.term)
    if not keep(last) {
      prove every x: Ratio { sum_at(kept, x).equals(sum_at(kept + [last.term], x)) } by {
        sum_grows(kept, last.term, x)
      }

      same_sums_chain(kept, kept + [last.term], terms_in(entries))
    }
  }
}
