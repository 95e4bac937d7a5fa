// Where a scene's terms are, partway through a move. Progress runs from 0 to 1.
import ./geometry { Point }
import ./scene { Journey, Source }
import ./typeset { extent }

// How some marks are shifted from where they're set, and how solid they are.
pub data Pose { dx: F64, dy: F64, opacity: F64 }

// The terms that are only copied go first, so that the eye is free to follow the others.
pub fn traveled(journey: Journey, progress: F64) -> F64 {
  share = if journey.tone == :quiet { ramp(progress, 0.05, 0.45) } else { ramp(progress, 0.3, 1.0) }
  share * share * (3.0 - 2.0 * share)
}

// A copy of the old term rides down its trail, and fades as the new one takes its place.
pub fn departing(journey: Journey, source: Source, share: F64) -> Pose {
  shift = center_at(journey, source, share).minus(extent(source.marks).center())
  Pose { dx: shift.x, dy: shift.y, opacity: 1.0 - blend(journey, share) }
}

pub fn arriving(journey: Journey, share: F64) -> Pose {
  opacity = blend(journey, share)

  // Terms that are being added up turn into their total where they meet.
  if journey.sources.size > 1 or share >= 1.0 { return Pose { dx: 0.0, dy: 0.0, opacity } }
  shift = center_at(journey, journey.sources[0], share).minus(extent(journey.arrival).center())
  Pose { dx: shift.x, dy: shift.y, opacity }
}

// Rises from 0 to 1 as the value goes from start to end.
pub fn ramp(value: F64, start: F64, end: F64) -> F64 {
  ((value - start) / (end - start)).clamp(0.0, 1.0)
}

fn blend(journey: Journey, share: F64) -> F64 {
  if journey.sources.size > 1 { ramp(share, 0.75, 1.0) } else { ramp(share, 0.4, 0.6) }
}

// A trail runs between the edges of two terms, while a term goes from center to center.
fn center_at(journey: Journey, source: Source, share: F64) -> Point {
  start_gap = source.trail.from.minus(extent(source.marks).center())
  end_gap = source.trail.to.minus(extent(journey.arrival).center())
  source.trail.at(share).minus(start_gap.toward(end_gap, share))
}
