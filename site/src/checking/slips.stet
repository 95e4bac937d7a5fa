// Guesses what went wrong in a line that doesn't follow. It makes each common mistake on purpose,
// and sees whether that leads to what the student wrote. A guess never decides what's accepted.
import ../algebra/expression { Span }
import ../algebra/fraction { whole }
import ../algebra/line { Line }
import ../algebra/relation { Relation }
import ./pieces { Expanded, Gathered, Likeness, Piece, expanded, likeness }

// If two guesses fit equally well, the cause that's listed first wins.
pub type Cause =
  | not_reversed
  | needlessly_reversed
  | relation_changed
  | minus_before_bracket
  | crossed_unchanged
  | sign_lost
  | wrong_sign
  | partly_expanded

// The spans are the parts to point at, in the line before and in the faulty line.
pub data Slip { cause: Cause, before: List<Span>, after: List<Span> }

data Guess { slip: Slip, fit: Likeness, misread: List<Piece> = [] }

pub fn likely_slip(previous: Line, faulty: Line) -> Slip? {
  (old_sides, new_sides) = (try previous.sides(), try faulty.sides())
  (before, after) = (expanded(old_sides), expanded(new_sides))
  if relation_slip(before.gathered, after.gathered) is some(cause) {
    return Slip { cause, before: [old_sides.relation_span], after: [new_sides.relation_span] }
  }

  guesses = suspects(before, after).filter_map(chosen => misread_sign(chosen, before, after))
    + after.pieces.filter_map(piece => miswritten_sign(piece, before, after))
    + brackets(before).filter_map(inside => partly_expanded(inside[1..], before, after))

  best = try guesses.min_by(guess => (Int(guess.fit), Int(guess.slip.cause)))
  Slip { ..best.slip, after: best.slip.after + traces_of(best, before, after) }
}

fn relation_slip(before: Gathered, after: Gathered) -> Cause? {
  needed = try [before.relation, before.relation.reversed()].first_where(
    relation => likeness(before, Gathered { ..after, relation }) is not none
  )

  if after.relation != needed.reversed() { return :relation_changed }
  if needed == before.relation { :needlessly_reversed } else { :not_reversed }
}

// The groups of terms whose signs tend to go wrong together.
fn suspects(before: Expanded, after: Expanded) -> List<List<Piece>> {
  var groups = List<List<Piece>>()
  for piece in before.pieces { groups.push([piece]) }
  for inside in brackets(before) {
    groups.push(inside[1..])
    groups.push(inside)
  }

  groups.push(before.pieces.filter(piece => has_crossed(piece, after)))
  groups.filter(group => not group.is_empty())
}

fn brackets(line: Expanded) -> List<List<Piece>> {
  var groups = Map<Span, List<Piece>>()
  for piece in line.pieces {
    if piece.bracket is some(bracket) { groups.get_or_insert(bracket, []).push(piece) }
  }

  groups.values()
}

// A term has crossed if its kind is now only on the other side, or if it shows up there itself.
fn has_crossed(piece: Piece, after: Expanded) -> Bool {
  alike = after.pieces.filter(other => other.is_like(piece))
  copies = alike.filter(other => other.value() == piece.value())
  traces = if copies.is_empty() { alike } else { copies }
  not traces.is_empty() and traces.all(other => other.side != piece.side)
}

// Would the faulty line follow, if these terms of the line before had the opposite sign?
fn misread_sign(chosen: [Piece], before: Expanded, after: Expanded) -> Guess? {
  fit = try likeness(before.with_flipped(chosen), after.gathered)
  cause: Cause = if chosen.all(piece => piece.multiplier.is_negative()) {
    :minus_before_bracket
  } else if fit is :rearranged | :scaled and chosen.all(piece => has_crossed(piece, after)) {
    :crossed_unchanged
  } else {
    :sign_lost
  }

  Guess { fit, slip: Slip { cause, before: spans(chosen), after: [] }, misread: chosen }
}

// Where the misread terms ended up. There's nothing to point at if they've been added to others.
fn traces_of(guess: Guess, before: Expanded, after: Expanded) -> List<Span> {
  alike = after.pieces.filter(piece => guess.misread.any(other => other.is_like(piece)))
  spans(alike.filter(piece => miswritten_sign(piece, before, after)?.fit == guess.fit))
}

// Would the faulty line follow, if this term of its own had the opposite sign?
fn miswritten_sign(piece: Piece, before: Expanded, after: Expanded) -> Guess? {
  fit = try likeness(before.gathered, after.with_flipped([piece]))
  Guess { fit, slip: Slip { cause: :wrong_sign, before: [], after: spans([piece]) } }
}

fn partly_expanded(skipped: [Piece], before: Expanded, after: Expanded) -> Guess? {
  fit = try likeness(before.with_values(skipped, piece => piece.term.coefficient), after.gathered)
  Guess { fit, slip: Slip { cause: :partly_expanded, before: spans(skipped), after: [] } }
}

fn spans(chosen: [Piece]) -> List<Span> { chosen.map(piece => piece.term.span) }
