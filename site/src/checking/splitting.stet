// Splits pasted homework into problems.
import ../algebra/line { Line }
import ../algebra/written { Written }
import ../method/draft { Start, start_from }
import ../method/method { is_isolated }
import ../reading/reader { is_continued, read_rounded, read_step, unknown_of }
import ../reading/signs { has_relation }
import ../reading/spaces { plainly_spaced }
import ./above { Above }
import ./rows { PastedRow, pasted_lines, typed_rows }
import ./substituting { answer_letter_of, states_answer }

// A mistyped problem may take the rows under it away from the problem above. Any of those that
// wrote that problem out again is stranded, and its place among the rows is listed.
pub data PastedProblem { rows: List<PastedRow>, stranded: List<Int> = [] }

// A problem whose lines are still being gathered.
type Problem {
  lines: List<PastedRow> = [],
  stranded: List<Int> = [],
  last_text: Text? = none,  // That of the last row, apart from notes, checks and the problem again.
  above: Above = Above {},
  is_answered: Bool = false,  // A rounded or unreadable answer has come since its last step.
  numbering: Numbering = :absent,
  has_numbered_step: Bool = false,
  closing: Closing = :open,
  next_problem: OwnLine? = none,
}

type Closing =
  | open
  | closed   // A gap or a label has come after its answer, with nothing readable since.
  | checked  // Only checks have been read since.

// The unreadable line that the next problem starts from, if working turns up under it.
data OwnLine { index: Int, is_numbered: Bool }

// What a problem's lines have shown so far of whether numbers count questions or steps.
type Numbering =
  | absent
  | on_words  // As in "1. x is the cost", so the line that's numbered is still to come.
  | on_problem
  | counts_questions  // A readable step under the numbered problem has no number.
  | after_question    // The problem has no number, and the last one above it was a question's.

pub fn split_problems(homework: Str) -> List<PastedProblem> {
  // Each line with more than a label or "Check" on it is kept once, in order, with its own number.
  claim joined(result) == typed_rows(plainly_spaced(homework).lines())
  claim every problem in result { not problem.rows.is_empty() }

  var problems = List<PastedProblem>(), current = Problem {}, lone_number: Text? = none
  lines = pasted_lines(homework)
  for index, line in lines {
    invariant joined(problems) + current.lines == lines[..index].flat_map(it => it.rows)

    number = if line.numbering is some(own) { some(own) } else { copy lone_number }
    if line.has_heading or (number is some(typed) and starts_question(current, typed)) {
      problems.push(replace(edit current, Problem {}).pasted())
    }

    only_repeats = line.rows is [row] and current.is_repeated_by(row)

    // A gap only ends a problem that has reached an answer, so that it doesn't hide a faulty step.
    // Nor may a label on a check hide one.
    if line.follows_gap
        or (line.has_label and not (line.rows is [first, ..] and current.is_checked_by(first))) {
      current.close()
    }

    // A problem with its own number takes no lines from above it.
    if number is not none and not only_repeats { current.next_problem = none }
    problems.append(current.add_all(line.rows, number is not none))

    // A number that stands alone, or on a note, waits for the next line that isn't blank, a note or
    // the problem again. That may be a heading.
    is_waiting =
      line.rows.first()?.is_note() != false and (line.numbering is not none or not line.has_heading)
    if not only_repeats {
      lone_number = if is_waiting { number } else { none }
    }
  }

  without_empty(problems + [current.pasted()])
}

fn without_empty(problems: [PastedProblem]) -> List<PastedProblem> {
  claim joined(result) == joined(problems)

  problems.filter(problem => not problem.rows.is_empty())
}

spec fn joined(problems: [PastedProblem]) -> [PastedRow] {
  problems.flat_map(problem => problem.rows)
}

fn Problem.pasted(self) -> PastedProblem { PastedProblem { rows: @lines, stranded: @stranded } }

fn Problem.is_checked_by(self, row: PastedRow) -> Bool {
  @above.check_in(row) is not none or @is_repeated_by(row)
}

fn Problem.is_repeated_by(self, row: PastedRow) -> Bool { @above.problem_again_in(row) is not none }

// Adds the rows of one line, and returns any problems that they bring to an end.
fn Problem.add_all(edit self, rows: [PastedRow], is_numbered: Bool) -> List<PastedProblem> {
  claim joined(result) + @lines == old @lines + rows

  var finished = List<PastedProblem>()
  for at, row in rows {
    invariant joined(finished) + @lines == old @lines + rows[..at]

    if @closing != :open and @gives_way_to(row) { finished.push(@start_next()) }
    @add(row, is_numbered and at == 0)
  }

  finished
}

fn Problem.add(edit self, line: PastedRow, is_numbered: Bool) {
  claim @lines == old @lines + [line]

  shares_line = @lines.last()?.number == line.number
  is_under_step = @above.previous is not none
  reading = @above.reading_of(line)
  @lines.push(line)
  @above.add(line, reading)
  if reading is :note | :problem_again(_) { return }

  // A check says nothing of what the numbers count, and doesn't reopen the problem. Unlike marking,
  // splitting takes it for the last line read, so that the problem can end under it.
  if reading is :check(check) {
    @above.previous = check.written.ends
    if @closing == :closed { @closing = :checked }
    return
  }

  @last_text = line.as_working().map(text => Text(text))

  // After a break, "x = 2(x + 3" is a mistyped problem, since with its bracket it would start one.
  may_be_next = @closing != :open and may_open_next(line)
  is_answer = reading is :rounded(_)
    or (reading is :unreadable(_)
      and answer_letter_of(line, @above.problem) is not none
      and not (may_be_next and repeats_letter(line.text)))
  is_working = reading is :step(_) or is_answer

  // The number on a step covers whatever shares its line or runs on from it.
  if is_numbered and @numbering is :on_problem { @has_numbered_step = true }
  is_covered = is_numbered or (@has_numbered_step and (shares_line or is_continued(line.text)))
  if is_numbered and (not is_under_step or @numbering is :on_problem) { @numbering = :on_words }
  @numbering = match @numbering {
    :on_words if has_relation(line.text) or is_working => :on_problem
    :on_words if is_under_step and rounded_letter(@last_text else "") is not none => :on_problem
    :on_problem if is_working and not is_covered => :counts_questions
    :after_question if is_numbered => :absent
    else => @numbering
  }

  if is_working {
    @is_answered = is_answer
    @closing = :open
  } else if may_be_next and @next_problem is none {
    @next_problem = OwnLine { index: @lines.size - 1, is_numbered }
  }
}

fn Problem.close(edit self) {
  claim @lines == old @lines

  // Only lines below the first gap since anything was read can go with the next problem.
  if @closing != :closed { @next_problem = none }
  @closing = if @has_ended() { :closed } else { :open }
}

// Returns the problem that's over.
fn Problem.start_next(edit self) -> PastedProblem {
  claim result.rows + @lines == old @lines

  own = @next_problem else OwnLine { index: @lines.size, is_numbered: false }
  numbering: Numbering = match @numbering {
    _ if own.is_numbered => :on_problem
    :counts_questions | :after_question => :after_question
    else => :absent
  }

  finished = PastedProblem { rows: @lines[..own.index], stranded: @stranded }
  moved: List<PastedRow> = @lines[own.index..]
  stranded = List.filled_by(moved.size, at => at).filter(at => @is_repeated_by(moved[at]))

  // Unlike marking, splitting doesn't read the moved rows again. The first is the mistyped problem.
  above = Above { has_typo: not moved.is_empty() }
  self = Problem { lines: moved, stranded, above, numbering }
  finished
}

// An answer in the wrong letter can't, since the next problem would take its unknown from it.
fn may_open_next(row: PastedRow) -> Bool {
  row.may_be_problem() and not row.continues() and as_problem(row.text) is none
}

// Whether the letter that the line starts with comes again, ahead of any other letter or word.
fn repeats_letter(text: Str) -> Bool {
  rest = text.bytes[1..]
  at = rest.find_where(byte => byte.is_letter()) else return false
  rest[at].lower_ascii() == text[0].lower_ascii() and rest.get(at + 1)?.is_letter() != true
}

fn starts_question(so_far: Problem, number: Str) -> Bool {
  match so_far.numbering {
    :counts_questions => true
    // A count that starts over is of this problem's steps, and a split could hide a faulty one.
    :after_question => not is_first(number)
    :absent | :on_words | :on_problem => false
  }
}

fn is_first(number: Str) -> Bool {
  name = number.lower_ascii().bytes.filter(byte => byte.is_digit() or byte.is_letter())
  name is "1" | "a" | "i" | "1a" | "1i"
}

// A line such as "x = 1 + 2" is taken for another try at the answer, unless it's in a new letter
// and under a mistyped problem.
fn Problem.gives_way_to(self, row: PastedRow) -> Bool {
  text = row.as_working() else return false
  if @is_repeated_by(row) { return false }
  start = as_problem(text)
  if start is some(line) and not is_isolated(line) { return true }
  letter = start?.line.letter else rounded_letter(text) else return false
  @above.previous?.letter.lower_ascii() != letter.lower_ascii() and @next_problem is not none
}

fn Problem.has_ended(self) -> Bool {
  if @is_answered or (@above.previous is some(written) and is_ending(written)) { return true }

  // An answer in the wrong letter can't be read, but is still an ending if it comes last. A problem
  // that runs on is only mistyped.
  text = @last_text else return false
  if rounded_letter(text) is not none { return @above.previous is not none }
  last = read_alone(text) else return false
  is_ending(last.ends) and (@above.previous is not none or not last.runs_on())
}

// A line with no unknown, such as "0 = 5" or "no solution", is an ending too.
fn is_ending(line: Line) -> Bool { states_answer(line) or not line.has_unknown() }

fn as_problem(text: Str) -> Start? {
  line = (try read_alone(text)).ends
  if line.has_unknown() { start_from(line) } else { none }
}

// The letter of a rounded answer, or none for any other line.
fn rounded_letter(text: Str) -> Char? {
  (read_rounded(text, none) catch _ { none })?.letter
}

// Reads a line in its own letter, if it has one.
fn read_alone(text: Str) -> Written? {
  letter = unknown_of(text) catch _ { 'x' }
  read_step(text, letter) catch _ { none }
}
