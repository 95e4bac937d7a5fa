// Lays out a step as a picture: the line before, the new line under it, and a trail for each term.
import ../algebra/line { Line }
import ../method/step { Flight, Spread, Step }
import ./geometry { Area, Curve, Point, around }
import ./typeset { Mark, extent, moved, set_line, within }

const gap_between_lines = 78.0
const least_width = 380.0
const least_height = 220.0

// What a term is decides its color, unless the move leaves it alone.
pub type Tone = quiet | unknown | number | relation | whole_line

// Some marks of the line before, and the path that they take to the new one.
pub data Source { marks: List<Mark>, trail: Curve }

pub data Journey { sources: List<Source>, arrival: List<Mark>, tone: Tone, label: Label? }

pub data Label { text: Text, area: Area }

pub data Scene {
  frame: Area,
  before: List<Mark> = [],
  journeys: List<Journey> = [],
  // The marks of the new line that don't come from anywhere, such as a new fraction bar.
  fresh: List<Mark>,
  arcs: List<Curve> = [],
  struck: List<Curve> = [],
}

pub fn Scene.new(previous: Line?, step: Step) -> Scene {
  marks = set_line(step.line)
  before = set_line(previous else return Scene { frame: frame_for([extent(marks)]), fresh: marks })
  after = moved(marks, 0.0, extent(before).bottom + gap_between_lines - extent(marks).top)
  journeys = step.flights.map(flight => journey_of(flight, before, after))
  bulges = journeys.flat_map(journey => journey.sources.map(source => source.trail.at(0.6).area()))
  Scene {
    frame: frame_for([extent(before + after)] + bulges),
    before,
    journeys: without_crowded_labels(journeys),
    fresh: after.filter(mark => not step.flights.any(flight => flight.target.covers(mark.span))),
    arcs: if step.spread is some(spread) { arcs_of(spread, before) } else { [] },
    struck: step.canceled.map(span => stroke_through(extent(within(before, span)))),
  }
}

fn frame_for(contents: [Area]) -> Area {
  area = around(contents).grown(22.0, 22.0).moved(0.0, -8.0)
  area.grown(
    max(least_width - area.width(), 0.0) / 2.0,
    max(least_height - area.height(), 0.0) / 2.0,
  )
}

fn journey_of(flight: Flight, before: [Mark], after: [Mark]) -> Journey {
  arrival = within(after, flight.target)
  sources = flight.origins.map(origin => {
    marks = within(before, origin)
    Source { marks, trail: trail_to(arrival, below(marks), after) }
  })

  tone = if flight.is_active { tone_of(arrival) } else { Tone.quiet }
  label: Label? = if flight.label.is_empty() {
    none
  } else {
    label_on(sources[0].trail, flight.label)
  }

  Journey { sources, arrival, tone, label }
}

fn trail_to(arrival: [Mark], from: Point, after: [Mark]) -> Curve {
  place = extent(arrival)
  just_above = Area { ..place, top: place.top - 8.0, bottom: place.top }
  if after.first_where(mark => mark.shape == :bar and mark.area.overlaps(just_above)) is some(bar) {
    return trail_around(bar.area, from, place)
  }

  to = above(arrival)
  half = (to.y - from.y) / 2.0
  Curve { from, first_pull: from.moved(0.0, half), second_pull: to.moved(0.0, -half), to }
}

// A trail to a denominator goes round the outer end of the bar, to keep clear of the numerator.
fn trail_around(bar: Area, from: Point, place: Area) -> Curve {
  is_left = bar.center().x < 0.0
  y = place.center().y
  to = Point { x: if is_left { place.left - 7.0 } else { place.right + 7.0 }, y }
  wide = if is_left {
    min(bar.left, from.x) - 42.0
  } else {
    bar.right + 50.0 + 0.2 * (bar.right - from.x)
  }

  Curve {
    from,
    first_pull: Point { x: wide, y: from.y + 22.0 },
    second_pull: Point { x: wide, y },
    to,
  }
}

fn above(marks: [Mark]) -> Point {
  Point { x: extent(marks).center().x, y: extent(marks).top - 4.0 }
}

fn below(marks: [Mark]) -> Point {
  Point { x: extent(marks).center().x, y: extent(marks).bottom + 2.0 }
}

fn tone_of(marks: [Mark]) -> Tone {
  if marks.all(mark => mark.shape == :relation) { return :relation }
  if marks.any(mark => mark.shape is :relation | :words) { return :whole_line }
  if marks.any(mark => mark.shape == :letter) { :unknown } else { :number }
}

fn label_on(trail: Curve, text: Str) -> Label {
  middle = trail.at(0.5).area()
  Label { text, area: middle.grown(7.0 + 3.6 * F64(text.char_count()), 10.5) }
}

fn without_crowded_labels(journeys: [Journey]) -> List<Journey> {
  var placed = List<Journey>()
  for journey in journeys {
    taken = placed.filter_map(earlier => earlier.label?.area)
    is_crowded = journey.label is some(label) and taken.any(area => area.overlaps(label.area))
    placed.push(if is_crowded { Journey { ..journey, label: none } } else { journey })
  }

  placed
}

fn arcs_of(spread: Spread, before: [Mark]) -> List<Curve> {
  multiplier = within(before, spread.multiplier).last() else return []
  from = above([multiplier])
  spread.terms.map(span => {
    to = above(within(before, span))
    lift = min(7.0 + 0.18 * (to.x - from.x), 30.0)
    Curve {
      from,
      first_pull: from.moved(lift / 2.0, -lift),
      second_pull: to.moved(-lift / 2.0, -lift),
      to,
    }
  })
}

fn stroke_through(area: Area) -> Curve {
  (from, to) = (Point { x: area.left, y: area.bottom }, Point { x: area.right, y: area.top })
  Curve { from, first_pull: from, second_pull: to, to }
}
