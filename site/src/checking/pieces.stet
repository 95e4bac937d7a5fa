// A line with all its brackets multiplied out, in a form that makes it easy to ask "what if this
// sign were different?".
import ../algebra/expression { Span }
import ../algebra/fraction { Fraction, whole }
import ../algebra/line { Comparison }
import ../algebra/relation { Relation }
import ../algebra/solutions { Solutions, solve }
import ../method/terms { Term, terms_of }

pub type Side = left | right

// A number or a multiple of the unknown. `multiplier` is what its brackets multiply it by, and
// `bracket` is the innermost of those.
pub data Piece { term: Term, side: Side, multiplier: Fraction, bracket: Span? }

pub fn Piece.value(self) -> Fraction { @term.coefficient.times(@multiplier) }

pub fn Piece.is_like(self, other: Piece) -> Bool { @term.body == other.term.body }

// A line in the form "coefficient × x relation constant".
pub data Gathered { coefficient: Fraction, relation: Relation, constant: Fraction }

// Adds an amount to the piece's term, on the piece's side.
fn Gathered.add(edit self, piece: Piece, amount: Fraction) {
  on_left = if piece.side == :left { amount } else { amount.negated() }
  if piece.term.has_unknown() {
    @coefficient = @coefficient.plus(on_left)
  } else {
    @constant = @constant.minus(on_left)
  }
}

fn Gathered.solutions(self) -> Solutions { solve(@coefficient, @relation, @constant) }

pub data Expanded { pieces: List<Piece>, gathered: Gathered }

pub fn expanded(sides: Comparison) -> Expanded {
  left = pieces_of(terms_of(sides.left), :left, whole(1), none)
  right = pieces_of(terms_of(sides.right), :right, whole(1), none)
  pieces = (left + right).filter(piece => not piece.value().is_zero())
  var gathered = Gathered { coefficient: whole(0), relation: sides.relation, constant: whole(0) }
  for piece in pieces { gathered.add(piece, piece.value()) }
  Expanded { pieces, gathered }
}

fn pieces_of(side_terms: [Term], side: Side, multiplier: Fraction, bracket: Span?) -> List<Piece> {
  side_terms.flat_map(term => match term.body {
    :bracket(inside) => pieces_of(inside, side, multiplier.times(term.coefficient), term.span)
    else => [Piece { term, side, multiplier, bracket }]
  })
}

pub fn Expanded.with_flipped(self, chosen: [Piece]) -> Gathered {
  @with_values(chosen, piece => piece.value().negated())
}

pub fn Expanded.with_values(self, chosen: [Piece], new_value: fn(Piece) -> Fraction) -> Gathered {
  var gathered = @gathered
  for piece in chosen { gathered.add(piece, new_value(piece).minus(piece.value())) }
  gathered
}

// How two lines with the same solutions are related, from the closest to the loosest.
pub type Likeness = rearranged | negated | scaled | scaled_by_negative

pub fn likeness(first: Gathered, second: Gathered) -> Likeness? {
  if first.solutions() != second.solutions() { return none }
  if is_multiple(first, second, 1) { return :rearranged }
  if is_multiple(first, second, -1) { return :negated }

  // Any two impossible lines have the same solutions, which is no sign that they're related.
  if first.coefficient.is_zero() { return none }
  if first.coefficient.times(second.coefficient).is_negative() {
    :scaled_by_negative
  } else {
    :scaled
  }
}

fn is_multiple(first: Gathered, second: Gathered, factor: Int) -> Bool {
  first.coefficient.times(whole(factor)) == second.coefficient
    and first.constant.times(whole(factor)) == second.constant
}
