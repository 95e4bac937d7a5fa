// Lays out a step as a picture: the line before, the new line under it, and a trail for each term.
import ../algebra/line { Line }
import ../method/step { Flight, Spread, Step }
import ./geometry { Area, Point, around }
import ./typeset { Mark, extent, moved, set_line, within }

const gap_between_lines = 78.0
const least_width = 380.0
const least_height = 220.0

// What a term is decides its color, unless the move leaves it alone.
pub type Tone = quiet | unknown | number | relation

// Some marks of the line before, and the path that they take to the new one.
pub data Source { marks: List<Mark>, from: Point, to: Point }

pub data Journey { sources: List<Source>, arrival: List<Mark>, tone: Tone, label: Label? }

pub data Label { text: Text, area: Area }

pub data Scene {
  frame: Area,
  before: List<Mark> = [],
  journeys: List<Journey> = [],
  // The marks of the new line that don't come from anywhere, such as a new fraction bar.
  fresh: List<Mark>,
  arcs: List<(Point, Point)> = [],
  struck: List<Area> = [],
}

pub fn Scene.new(previous: Line?, step: Step) -> Scene {
  marks = set_line(step.line)
  before = set_line(previous else return Scene { frame: frame_for(marks), fresh: marks })
  after = moved(marks, 0.0, extent(before).bottom + gap_between_lines - extent(marks).top)
  Scene {
    frame: frame_for(before + after),
    before,
    journeys: without_crowded_labels(step.flights.map(flight => journey_of(flight, before, after))),
    fresh: after.filter(mark => not step.flights.any(flight => flight.target.covers(mark.span))),
    arcs: if step.spread is some(spread) { arcs_of(spread, before) } else { [] },
    struck: step.canceled.map(span => extent(within(before, span))),
  }
}

fn frame_for(marks: [Mark]) -> Area {
  area = extent(marks).grown(22.0, 22.0).moved(0.0, -8.0)
  area.grown(
    max(least_width - area.width(), 0.0) / 2.0,
    max(least_height - area.height(), 0.0) / 2.0,
  )
}

fn journey_of(flight: Flight, before: [Mark], after: [Mark]) -> Journey {
  arrival = within(after, flight.target)
  sources = flight.origins.map(origin => {
    marks = within(before, origin)
    Source { marks, from: below(marks), to: above(arrival) }
  })

  tone = if flight.is_active { tone_of(arrival) } else { Tone.quiet }
  label: Label? = if flight.label.is_empty() { none } else { label_on(sources[0], flight.label) }
  Journey { sources, arrival, tone, label }
}

fn above(marks: [Mark]) -> Point {
  Point { x: extent(marks).center().x, y: extent(marks).top - 4.0 }
}

fn below(marks: [Mark]) -> Point {
  Point { x: extent(marks).center().x, y: extent(marks).bottom + 2.0 }
}

fn tone_of(marks: [Mark]) -> Tone {
  if marks.any(mark => mark.shape == :relation) { return :relation }
  if marks.any(mark => mark.shape == :letter) { :unknown } else { :number }
}

fn label_on(trail: Source, text: Str) -> Label {
  (x, y) = ((trail.from.x + trail.to.x) / 2.0, (trail.from.y + trail.to.y) / 2.0)
  middle = Area { left: x, top: y, right: x, bottom: y }
  Label { text, area: middle.grown(7.0 + 3.6 * F64(text.char_count()), 10.5) }
}

fn without_crowded_labels(journeys: [Journey]) -> List<Journey> {
  var placed = List<Journey>()
  for journey in journeys {
    taken = placed.filter_map(earlier => earlier.label?.area)
    is_crowded = journey.label is some(label) and taken.any(area => area.overlaps(label.area))
    placed.push(if is_crowded { Journey { ..journey, label: none } } else { journey })
  }

  placed
}

fn arcs_of(spread: Spread, before: [Mark]) -> List<(Point, Point)> {
  multiplier = within(before, spread.multiplier).last() else return []
  spread.terms.map(span => (above([multiplier]), above(within(before, span))))
}
