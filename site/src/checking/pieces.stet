// A line with all its brackets multiplied out, in a form that makes it easy to ask "what if this
// sign were different?".
import ../algebra/expression { Span }
import ../algebra/fraction { Fraction, whole }
import ../algebra/line { Comparison }
import ../algebra/relation { Relation }
import ../algebra/solutions { Solutions, solve }
import ../method/terms { Term, terms_of }

pub type Side = left | right

// A number or a multiple of the unknown. `multiplier` is what its brackets multiply it by, and
// `bracket` is the innermost of those.
pub data Piece { term: Term, side: Side, multiplier: Fraction, bracket: Span? }

pub fn Piece.value(self) -> Fraction { @term.coefficient.times(@multiplier) }

pub fn Piece.is_like(self, other: Piece) -> Bool { @term.body == other.term.body }

pub data Expanded { pieces: List<Piece>, relation: Relation }

pub fn expanded(sides: Comparison) -> Expanded {
  left = pieces_of(terms_of(sides.left), :left, whole(1), none)
  right = pieces_of(terms_of(sides.right), :right, whole(1), none)
  Expanded {
    pieces: (left + right).filter(piece => not piece.value().is_zero()),
    relation: sides.relation,
  }
}

fn pieces_of(side_terms: [Term], side: Side, multiplier: Fraction, bracket: Span?) -> List<Piece> {
  side_terms.flat_map(term => match term.body {
    :bracket(inside) => pieces_of(inside, side, multiplier.times(term.coefficient), term.span)
    else => [Piece { term, side, multiplier, bracket }]
  })
}

pub fn Expanded.with_flipped(self, chosen: [Piece]) -> Expanded {
  @with_multipliers(chosen, multiplier => multiplier.negated())
}

pub fn Expanded.with_multipliers(
  self,
  chosen: [Piece],
  change: fn(Fraction) -> Fraction,
) -> Expanded {
  pieces = @pieces.map(piece => if chosen.has(piece) {
    Piece { ..piece, multiplier: change(piece.multiplier) }
  } else {
    piece
  })

  Expanded { pieces, relation: @relation }
}

// The a and b of "ax = b", once the terms have been gathered.
pub fn Expanded.gathered(self) -> (Fraction, Fraction) {
  var coefficient = whole(0), constant = whole(0)
  for piece in @pieces {
    on_left = if piece.side == :left { piece.value() } else { piece.value().negated() }
    if piece.term.has_unknown() {
      coefficient = coefficient.plus(on_left)
    } else {
      constant = constant.minus(on_left)
    }
  }

  (coefficient, constant)
}

fn Expanded.solutions(self) -> Solutions {
  (coefficient, constant) = @gathered()
  solve(coefficient, @relation, constant)
}

// How two lines with the same solutions are related, from the closest to the loosest.
pub type Likeness = rearranged | negated | scaled | scaled_by_negative

pub fn likeness(first: Expanded, second: Expanded) -> Likeness? {
  if first.solutions() != second.solutions() { return none }
  (coefficient, constant) = first.gathered()
  other = second.gathered()
  if other == (coefficient, constant) { return :rearranged }
  if other == (coefficient.negated(), constant.negated()) { return :negated }

  // Any two impossible lines have the same solutions, which is no sign that they're related.
  if coefficient.is_zero() { return none }
  if coefficient.is_negative() == other.0.is_negative() { :scaled } else { :scaled_by_negative }
}
