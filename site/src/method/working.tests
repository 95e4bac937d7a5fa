import ../reading/reader { read_plain_step, read_line, read_problem, read_step }
import ./problems { Problem }

fn Working.texts(self) -> List<Text> { @steps.map(it => it.line.text) }

test "the method resumes from a student's line, which replaces the later ones" {
  var work = Working(read_problem("2(x + 3) = 10"))
  work.go_to(1)
  expect work.write(read_step("x + 3 = 5", 'x'))
  expect work.texts() == ["2(x + 3) = 10", "2x + 6 = 10", "x + 3 = 5", "x = 5 − 3", "x = 2"]
  expect work.position == 2 and work.current().author == :student
}

test "a line that's nearly right is refused" {
  var work = Working(read_problem("-3x < 1"))
  near_miss = each("x < -1/3", "x >= -1/3", "x = -1/3", "x > -0.33333333333333333333", "1 > 0")
  expect not work.write(read_step(near_miss, 'x'))
  expect work.write(read_step("-2/6 < x", 'x'))
}

test "the position stays within the working" {
  var work = Working(read_problem("x = 1"))
  work.go_to(each(-1, 1))
  expect work.position == 0 and work.is_at_end()
}

test "taking up homework is the same as writing its lines one by one" {
  lines = ["2(x + 3) = 10", "x + 3 = 5", "2x = 4"].map(text => read_plain_step(text, 'x'))
  var work = Working(lines[0])
  for written in lines[1..] { expect work.write(Written(written)) }
  expect Working.resumed(Chain(work.steps[..3].map(step => step.line))) == work
}

// This is a tighter bound than move_limit, at which the page would give up.
fn ends_in_time(problem: Line) -> Bool {
  steps_after(problem).size <= 3 * problem.text.count("(") + 12
}

test "the method ends within three moves for each bracket, and twelve more" (problem: Problem) {
  set_time_limit(120s)
  expect ends_in_time(read_line(problem.typed(), 'x'))
}

test "the method ends in time with as many brackets as can be typed" {
  set_time_limit(120s)
  (open, close) =
    each(("(", "+1)"), ("-(1-", ")/7"), (".3(", "+1)/9"), ("(1/3)(x-", ")"), ("", "+(x+1)"))
  count = 151 / (open.size + close.size)
  expect ends_in_time(read_problem("{open.repeat(count)}x{close.repeat(count)}<3x/2+.1"))
}
