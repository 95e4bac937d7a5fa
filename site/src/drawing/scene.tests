import ../method/method { next_step }
import ../method/problems { Problem }
import ../method/working { Working }
import ../reading/reader { read_line }
import ./motion

fn first_scene(text: Str) -> Scene {
  start = read_line(text, 'x')
  Scene(start, next_step(start) else panic("there's a move to make"))
}

fn spelled(marks: [Mark]) -> Text { marks.map(mark => mark.text).join("") }

// The journeys that the first move is about, as in "+5 → −5".
fn trails(text: Str) -> List<Text> {
  first_scene(text).journeys.filter(journey => journey.tone != :quiet).map(journey => {
    sources = journey.sources.map(source => spelled(source.marks)).join(" and ")
    "{sources} → {spelled(journey.arrival)}"
  })
}

expect trails("3x + 5 = 20") == ["+5 → −5"]
expect trails("5 - 2(x - 3) = 1") == ["x → −2x", "−3 → +6"]
expect trails("2x + 1 + 3x = 7") == ["2x and +3x → 5x"]
expect trails("-2x < 6") == ["−2 → −2", "< → >", "−2 → −2"]
expect first_scene("5 - 2(x - 3) = 1").arcs.size == 2
expect first_scene("x + 2 - 2 = 1").struck.size == 2

test "a term starts on its source and ends in its own place" {
  journey = first_scene("3x + 5 = 20").journeys.last() else panic("the 5 moves")
  (start, end) = (motion.arriving(journey, 0.0), motion.arriving(journey, 1.0))
  miss = extent(journey.arrival)
    .moved(start.dx, start.dy)
    .center()
    .minus(extent(journey.sources[0].marks).center())
  expect miss.x.abs() < 0.01 and miss.y.abs() < 0.01
  expect end.dx == 0.0 and end.dy == 0.0 and end.opacity == 1.0
}

test "each mark of a new line is drawn once, and each trail starts at a mark" (problem: Problem) {
  set_time_limit(120s)
  steps = Working(read_line(problem.typed(), 'x')).steps
  for index in 1..steps.size {
    scene = Scene(steps[index - 1].line, steps[index])
    drawn = scene.fresh + scene.journeys.flat_map(journey => journey.arrival)
    expect drawn.size == set_line(steps[index].line).size
    expect scene.journeys.all(journey => journey.sources.all(source => not source.marks.is_empty()))
  }
}

test "a divisor's trails keep clear of the new line" {
  scene = first_scene(each("-3x > 9", "-x = -12345", "1234x = 5"))
  marks = scene.fresh + scene.journeys.flat_map(journey => journey.arrival)
  for source in scene.journeys.flat_map(journey => journey.sources) {
    for percent in 0..=100 {
      spot = source.trail.at(F64(percent) / 100.0).area()
      expect scene.frame.overlaps(spot) and not marks.any(mark => mark.area.overlaps(spot))
    }
  }
}
