// The moves that tidy each side where it stands. Each returns none if there's nothing for it to do.
import ../algebra/fraction { Fraction, power_of_ten, whole }
import ../reading/tokens { Symbol, tokenize }
import ./draft { Draft, Entry, Start, changed, copied, terms_in }
import ./step { Spread, Step }
import ./sums
import ./terms { Term, are_multiples, have_same_sum }

pub fn simplify(start: Start) -> Step? {
  claim start.keeps_relation(result)
  claim before Draft.of_sides(_, left, right, _) {
    terms_in(left) == start.left and terms_in(right) == start.right
  }

  left = start.left.map(term => simplified(term, start))
  right = start.right.map(term => simplified(term, start))
  if not (left + right).any(entry => entry.is_active) { return none }
  Draft.of_sides(start, left, right)
    .finish("Simplify", "Work out the arithmetic in each term, and keep fractions in lowest terms.")
}

// Reading a term does its arithmetic, so there was some to do if it now reads differently.
fn simplified(term: Term, start: Start) -> Entry {
  typed = start.line.text[term.span.from..term.span.to]
  if essentials(typed) == essentials(term.written(start.line.letter)) {
    copied(term)
  } else {
    changed(term)
  }
}

fn essentials(text: Str) -> List<Symbol> {
  found = tokenize(text.lower_ascii()) catch _ { panic("a term can always be read") }
  found.map(token => token.symbol).filter(symbol => not (symbol is :open | :close | :plus | :times))
}

// A bracket with a denominator waits until that has been cleared.
pub fn expand(start: Start) -> Step? {
  claim every term in start.left + start.right {
    if term.body is :bracket(_) and term.coefficient.is_whole() { result is not none }
  }

  claim start.keeps_relation(result)
  claim before Draft.of_sides(_, left, right, _) {
    (is_expansion(start.left, terms_in(left)) and terms_in(right) == start.right)
      or (terms_in(left) == start.left and is_expansion(start.right, terms_in(right)))
  }

  terms = start.terms()
  index = try terms.find_where(
    term => term.body is :bracket(_) and (term.coefficient.is_whole() or term.is_decimal())
  )
  bracket = terms[index]
  :bracket(inside) = bracket.body else return none
  factor = Term { ..bracket, body: :one }.written(start.line.letter)
  label = if bracket.coefficient == whole(1) { "" } else { times_label(factor) }
  products = inside.map(term => changed(multiplied(term, bracket), label: label))
  (name, explanation) = expansion_words(bracket, factor)
  left = replaced(start.left, index, products)
  right = replaced(start.right, index - start.left.size, products)
  spread = Spread { multiplier: bracket.coefficient_span(), terms: inside.map(term => term.span) }
  Step { ..Draft.of_sides(start, left, right).finish(name, explanation), spread }
}

// Whether one bracket has given way to its terms, each multiplied by what was outside it.
spec fn is_expansion(side: [Term], new_side: [Term]) -> Bool {
  any index, bracket in side {
    bracket.body is :bracket(inside)
      and new_side.size == side.size - 1 + inside.size
      and new_side[..index] == side[..index]
      and are_multiples(new_side[index..index + inside.size], inside, bracket.coefficient.ratio())
      and new_side[index + inside.size..] == side[index + 1..]
  }
}

fn multiplied(term: Term, bracket: Term) -> Term {
  notation = if bracket.is_decimal() { bracket.notation } else { term.notation }
  Term { ..term.times(bracket.coefficient), notation }
}

// The side is just copied if the bracket is on the other one.
fn replaced(side: [Term], index: Int, products: List<Entry>) -> List<Entry> {
  if not (0 <= index < side.size) { return side.map(copied) }
  side[..index].map(copied) + products + side[index + 1..].map(copied)
}

fn expansion_words(bracket: Term, factor: Str) -> (Text, Text) {
  if bracket.coefficient == whole(1) {
    return ("Remove the bracket", "Nothing multiplies this bracket, so its terms stay as they are.")
  }

  if bracket.coefficient == whole(-1) {
    return ("Expand the bracket", "The minus in front changes the sign of every term inside.")
  }

  warning = if bracket.coefficient.is_negative() {
    " That’s negative, so each one changes sign."
  } else {
    ""
  }

  ("Expand the bracket", "Multiply every term inside by {factor}.{warning}")
}

fn times_label(factor: Str) -> Text {
  if factor.starts_with("−") { "×({factor})" } else { "×{factor}" }
}

pub fn clear_denominators(start: Start) -> Step? {
  claim (result is none) == every term in start.left + start.right { term.coefficient.is_whole() }
  claim start.keeps_relation(result)
  claim before Draft.of_sides(_, left, right, _) {
    any factor: Fraction {
      factor.ratio().top > 0
        and are_multiples(terms_in(left), start.left, factor.ratio())
        and are_multiples(terms_in(right), start.right, factor.ratio())
    }
  }

  fractional = start.terms().filter(term => not term.coefficient.is_whole())
  if fractional.is_empty() { return none }

  are_decimals = fractional.all(term => term.is_decimal())
  factor = if are_decimals { decimal_shift(fractional) } else { common_denominator(fractional) }
  label = times_label(factor.written())
  left = start.left.map(term => changed(term.times(factor), label: label))
  right = start.right.map(term => changed(term.times(factor), label: label))

  name = if are_decimals { "Clear the decimals" } else { "Clear the denominators" }
  why = if are_decimals { "" } else { ", the lowest common denominator" }
  note = if start.sides.relation == :equal {
    ""
  } else {
    " It’s positive, so the inequality keeps its direction."
  }

  Draft.of_sides(start, left, right)
    .finish(name, "Multiply every term on both sides by {factor.written()}{why}.{note}")
}

fn decimal_shift(decimals: [Term]) -> Fraction {
  claim result.ratio().top > 0

  places = decimals.filter_map(term => term.coefficient.decimal_places()).max() else 0
  Fraction.from_integer(power_of_ten(places))
}

fn common_denominator(fractional: [Term]) -> Fraction {
  claim result.ratio().top > 0

  var multiple = whole(1)
  for term in fractional {
    invariant multiple.ratio().top > 0

    still_below = term.coefficient.times(multiple).bottom
    multiple = multiple.times(Fraction.from_integer(still_below))
  }

  multiple
}

pub fn combine(start: Start) -> Step? {
  claim start.keeps_relation(result)
  claim if result is none { are_unlike(start.left) and are_unlike(start.right) }
  claim before Draft.of_sides(_, left, right, _) {
    have_same_sum(terms_in(left), start.left)
      and have_same_sum(terms_in(right), start.right)
      and are_unlike(terms_in(left))
      and are_unlike(terms_in(right))
  }

  (left, right) = (totals(start.left), totals(start.right))
  if not (left + right).any(entry => entry.is_active) { return none }

  canceled =
    (left + right).filter(is_zero).filter(entry => entry.is_active).flat_map(entry => entry.origins)
  explanation = if canceled.is_empty() {
    "On each side, add up the terms of the same kind."
  } else {
    "On each side, add up the terms of the same kind. Those that come to zero drop out."
  }

  (new_left, new_right) = (without_zeros(left), without_zeros(right))

  // On each side, neither adding up nor dropping the zeros changed the sum.
  proof {
    sums.same_sums_chain(terms_in(new_left), terms_in(left), start.left)
    sums.same_sums_chain(terms_in(new_right), terms_in(right), start.right)
  }

  written = Draft.of_sides(start, new_left, new_right)
  Step { ..written.finish("Combine like terms", explanation), canceled }
}

pub spec fn are_unlike(terms: [Term]) -> Bool {
  every later in 0..terms.size {
    every earlier in 0..later { terms[earlier].body != terms[later].body }
  }
}

// One entry for each kind of term, in the order that they first appear.
fn totals(side: [Term]) -> List<Entry> {
  claim are_unlike(terms_in(result)) and have_same_sum(terms_in(result), side)
  claim if every entry in result { not entry.is_active } { terms_in(result) == side }

  var found = List<Entry>()
  for done, term in side {
    invariant are_unlike(terms_in(found)) and have_same_sum(terms_in(found), side[..done])

    spec earlier = terms_in(found)
    if found.find_where(entry => entry.term.body == term.body) is some(index) {
      edit total = found[index]
      total.term.coefficient = total.term.coefficient.plus(term.coefficient)
      if term.is_decimal() { total.term.notation = :decimal }
      total.origins.push(term.span)
      total.is_active = true
      proof sums.merging_keeps_the_sum(earlier, terms_in(found), index, term)
    } else {
      is_needless = term.coefficient.is_zero() and (side.size > 1 or term.has_unknown())
      found.push(if is_needless { changed(term) } else { copied(term) })
    }

    proof sums.same_sums_grow_alike(earlier, side[..done], term)
    proof sums.same_sums_chain(terms_in(found), earlier + [term], side[..done + 1])
  }

  found
}

fn is_zero(entry: Entry) -> Bool { entry.term.coefficient.is_zero() }

// A zero that was already alone on its side is copied down.
fn is_kept(entry: Entry) -> Bool { not (is_zero(entry) and entry.is_active) }

fn without_zeros(entries: [Entry]) -> List<Entry> {
  claim have_same_sum(terms_in(result), terms_in(entries)) by {
    sums.dropping_zeros_keeps_the_sum(entries, is_kept)
  }

  claim if are_unlike(terms_in(entries)) { are_unlike(terms_in(result)) }

  entries.filter(is_kept)
}
