import ../algebra/chain { Chain }
import ../algebra/line { Line, disagreement, have_same_solutions }
import ../algebra/written { Written }
import ./method { is_answer, next_step }
import ./step { Flight, Step }

// All the lines from a problem to its answer, and how far through them the student is.
pub type Working { pub readonly steps: List<Step>, pub readonly position: Int }
  claim 0 <= @position < @steps.size
  // Whoever wrote it, every line has the solutions of the problem.
  claim every later in @steps { have_same_solutions(@steps[0].line, later.line) }
  claim is_answer(@steps[@steps.size - 1].line)

pub fn Working.new(problem: Line) -> Working {
  claim result.position == 0 and result.steps[0].line == problem

  Working.resumed(Chain([problem]))
}

// Takes up a problem and the student's lines so far. The method goes on from the last of them.
pub fn Working.resumed(sound: Chain) -> Working {
  claim result.position == sound.lines.size - 1
  claim every index, written in sound.lines { result.steps[index].line == written }

  (lines, position) = (sound.lines, sound.lines.size - 1)
  var steps: List<Step> = [problem_step(sound.problem())]
  for index in 1..lines.size { steps.push(student_step(lines[index - 1], lines[index])) }
  Working { steps: steps + steps_after(lines[position]), position }
}

pub fn Working.problem(self) -> read Line { @steps[0].line }

pub fn Working.current(self) -> read Step { @steps[@position] }

pub fn Working.is_at_end(self) -> Bool { @position == @steps.size - 1 }

// There's nothing before the problem or after the answer, so such a position is ignored.
pub fn Working.go_to(edit self, position: Int) {
  if 0 <= position < @steps.size { @position = position }
}

// Offers a student's line as the one after the current line, and returns whether it's accepted. If
// it is, the method resumes from its ends, in place of whatever came next.
pub fn Working.write(edit self, attempt: Written) -> Bool {
  claim result == attempt.follows(old @current().line)
  claim if not result { identical(self, old self) }
  claim if result {
    @position == old @position + 1 and @current().line == attempt.ends
  }

  claim if result { @steps[..@position] == (old @steps)[..@position] }

  if not attempt.agrees_with(@current().line) { return false }

  own = student_step(@current().line, attempt.ends)
  @steps = @steps[..@position + 1] + [own] + steps_after(attempt.ends)
  @position += 1
  true
}

fn problem_step(problem: Line) -> Step {
  explanation = "Find every value of {problem.letter} that makes this true."
  Step { line: problem, author: :problem, name: "The problem", explanation }
}

fn student_step(before: Line, own: Line) -> Step {
  Step {
    line: own,
    author: :student,
    name: "Your line",
    explanation: "Accepted. It has exactly the same solutions as the line before, so the method goes on from here.",
    flights: [
      Flight {
        origins: [before.span()],
        target: own.span(),
        is_active: true,
        label: "same solutions",
      },
    ],
  }
}

// Writing a move's terms out isn't proved, so its line has to pass the same check as a student's.
fn steps_after(start: Line) -> List<Step> {
  claim every later in result { have_same_solutions(start, later.line) }
  claim is_answer(result.last()?.line else start)
  claim terminates

  var steps = List<Step>()
  for _ in 0..=move_limit(start) {
    next = next_step(steps.last()?.line else start) else return steps
    if disagreement(start, next.line) is not none { panic("a move changed the solutions") }
    steps.push(next)
  }

  panic("the method is going round in circles")
}

// A bracket takes at most three moves, and four characters to type. The rest takes a dozen or so.
fn move_limit(start: Line) -> Int { start.text.size + 20 }
