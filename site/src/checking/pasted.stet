// Splits pasted homework into problems.
import ../algebra/line { Line }
import ../method/draft { Start, start_from }
import ../method/method { is_isolated }
import ../reading/reader { read_attempt, read_below, read_problem }
import ../reading/spaces { plainly_spaced }
import ../reading/tokens { has_relation }
import ./labels { take_apart }
import ./substituting { after_check_word, read_check, states_answer }

// The number is the line's place in what was pasted, counting blank lines.
pub data PastedLine { number: Int, text: Text }

// A problem whose lines are still being gathered.
type Problem {
  lines: List<PastedLine> = [],
  last_read: Line? = none,
  answer: Line? = none,
  numbering: Numbering = :absent,
  // Whether a gap or a label has come after its answer, with no readable step since.
  is_closed: Bool = false,
}

// What a problem's lines have shown so far of whether numbers count questions or steps.
type Numbering =
  | absent
  | on_words  // As in "1. Find x" or "2. Take 3", so the line that's numbered is still to come.
  | on_problem
  | counts_questions  // A readable step under the numbered problem has no number.
  | after_question    // The problem has no number, and the last one above it was a question's.

const first_numbers: List<Str> = ["1.", "1)", "(1)", "a)", "(a)"]

pub fn split_problems(homework: Str) -> List<List<PastedLine>> {
  // Each line with more than a label or "Check" on it is kept once, in order, with its own number.
  claim joined(result) == worded_lines(plainly_spaced(homework).lines())
  claim every problem in result { not problem.is_empty() }

  var problems = List<List<PastedLine>>(), current = Problem {}, follows_gap = false
  var lone_number: Text? = none
  plain = plainly_spaced(homework)
  lines = plain.lines()
  for index, line in lines {
    invariant joined(problems) + current.lines == worded_lines(lines[..index])

    parts = take_apart(line)
    text = if is_check_word(parts.text) { "" } else { parts.text }
    number: Text? = if parts.number is some(typed) { typed } else { lone_number }

    // A gap only ends a problem that has reached an answer, so that it doesn't hide a faulty step.
    // Nor may a label on a check hide one.
    if follows_gap or (parts.has_label and not current.is_checked_by(parts.text)) {
      current.is_closed = current.has_ended()
    }

    if parts.has_heading or (number is some(typed) and starts_question(current, typed)) {
      problems.push(replace(edit current, Problem {}).lines)
    } else if current.is_closed and is_new_problem(text) {
      is_after_question = current.numbering is :counts_questions | :after_question
      numbering: Numbering = if is_after_question { :after_question } else { :absent }
      problems.push(replace(edit current, Problem { numbering }).lines)
    }

    follows_gap = parts.text.is_empty()

    // A number that stands alone waits for the next line that isn't blank, which may be a heading.
    is_waiting = text.is_empty() and (parts.number is not none or not parts.has_heading)
    lone_number = if is_waiting { number } else { none }
    if not text.is_empty() {
      current.add(PastedLine { number: index + 1, text }, number is not none)
    }
  }

  without_empty(problems + [current.lines])
}

fn without_empty(problems: [List<PastedLine>]) -> List<List<PastedLine>> {
  claim joined(result) == joined(problems)

  problems.filter(problem => not problem.is_empty())
}

spec fn joined(problems: [List<PastedLine>]) -> [PastedLine] { problems.flat_map(lines => lines) }

spec fn worded_lines(lines: [Str]) -> [PastedLine] {
  last = lines.last() else return []
  text = take_apart(last).text
  above = worded_lines(lines[..lines.size - 1])
  if text.is_empty() or is_check_word(text) { return above }
  above + [PastedLine { number: lines.size, text }]
}

fn is_check_word(text: Str) -> Bool { text.lower_ascii() is "check" | "check:" }

fn Problem.is_checked_by(self, text: Str) -> Bool {
  is_check_word(text) or read_check(text, @answer) is not none
}

fn Problem.add(edit self, line: PastedLine, is_numbered: Bool) {
  claim @lines == old @lines + [line]

  @lines.push(line)

  // A check says nothing of what the numbers count, and doesn't reopen the problem.
  if read_check(line.text, @answer) is some(check) {
    @last_read = check.line
    return
  }

  written: Line? = read_below(line.text, @last_read) catch _ { none }
  if is_numbered and (@last_read is none or @numbering is :on_problem) { @numbering = :on_words }
  @numbering = match @numbering {
    :on_words if has_relation(line.text) or written is not none => :on_problem
    :on_problem if written is not none and not is_numbered => :counts_questions
    :after_question if is_numbered => :absent
    else => @numbering
  }

  if written is some(step) {
    if states_answer(step) { @answer = step }
    @last_read = step
    @is_closed = false
  }
}

fn starts_question(so_far: Problem, number: Str) -> Bool {
  match so_far.numbering {
    :counts_questions => true
    // A count that starts over is of this problem's steps, and a split could hide a faulty one.
    :after_question => not first_numbers.has(number)
    :absent | :on_words | :on_problem => false
  }
}

// A line such as "x = 1 + 2" is taken for another try at the answer.
fn is_new_problem(text: Str) -> Bool { as_problem(text) is some(start) and not is_isolated(start) }

fn Problem.has_ended(self) -> Bool {
  if @last_read is some(written) and is_ending(written.text) { return true }

  // An answer in the wrong letter can't be read, but is still an ending if it comes last.
  @lines.last() is some(last) and is_ending(last.text)
}

fn is_ending(text: Str) -> Bool {
  if as_problem(text) is some(start) { return states_answer(start.line) }

  // A line with no unknown, such as "0 = 5" or "no solution", is an ending too.
  _ = read_attempt(text, 'x') catch _ { return false }
  true
}

fn as_problem(text: Str) -> Start? {
  start_from(read_problem(text)) catch _ { none }
}
