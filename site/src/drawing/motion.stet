// Where a scene's terms are, partway through a move. Progress runs from 0 to 1.
import ./geometry { Point }
import ./scene { Journey, Source }
import ./typeset { extent }

// How some marks are shifted from where they're set, and how solid they are.
pub data Pose { dx: F64, dy: F64, opacity: F64 }

// The terms that are only copied go first, so that the eye is free to follow the others.
pub fn traveled(journey: Journey, progress: F64) -> F64 {
  share = if journey.tone == :quiet { ramp(progress, 0.05, 0.45) } else { ramp(progress, 0.3, 1.0) }
  share * share * (3.0 - 2.0 * share)
}

// A copy of the old term rides down its trail, and fades as the new one takes its place.
pub fn departing(journey: Journey, source: Source, share: F64) -> Pose {
  shift = along(offset(journey, source), share)
  Pose { dx: shift.x, dy: shift.y, opacity: 1.0 - blend(journey, share) }
}

pub fn arriving(journey: Journey, share: F64) -> Pose {
  opacity = blend(journey, share)

  // Terms that are being added up turn into their total where they meet.
  [source] = journey.sources else return Pose { dx: 0.0, dy: 0.0, opacity }
  whole_way = offset(journey, source)
  shift = along(whole_way, share).minus(whole_way)
  Pose { dx: shift.x, dy: shift.y, opacity }
}

// Rises from 0 to 1 as the value goes from start to end.
pub fn ramp(value: F64, start: F64, end: F64) -> F64 {
  ((value - start) / (end - start)).clamp(0.0, 1.0)
}

fn blend(journey: Journey, share: F64) -> F64 {
  if journey.sources.size > 1 { ramp(share, 0.75, 1.0) } else { ramp(share, 0.4, 0.6) }
}

fn offset(journey: Journey, source: Source) -> Point {
  extent(journey.arrival).center().minus(extent(source.marks).center())
}

// This is the S-shaped curve that a trail is drawn as.
fn along(whole_way: Point, share: F64) -> Point {
  Point { x: whole_way.x * share * share * (3.0 - 2.0 * share), y: whole_way.y * share }
}
