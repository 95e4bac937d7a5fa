// Splits pasted homework into problems. A new one starts at a heading, at a number that counts
// questions (counting.stet), or after an answer and a break (ending.stet).
import ../reading/signs { has_relation }
import ../reading/spaces { plainly_spaced }
import ./above { Above }
import ./counting { Content, Counting, Numbered }
import ./ending { Ending, NextProblem, Role, rounded_letter }
import ./rows { PastedLine, PastedRow, pasted_lines, typed_rows }

// A mistyped problem may take the rows under it away from the problem above. Any of those that
// wrote that problem out again is stranded, and its place among the rows is listed.
pub data PastedProblem { rows: List<PastedRow>, stranded: List<Int> = [] }

pub fn split_problems(homework: Str) -> List<PastedProblem> {
  // Each line with more than a label or "Check" on it is kept once, in order, with its own number.
  claim joined(result) == typed_rows(plainly_spaced(homework).lines())
  claim every problem in result { not problem.rows.is_empty() }

  var splitter = Splitter {}
  lines = pasted_lines(homework)
  for index, line in lines {
    invariant splitter.rows() == lines[..index].flat_map(it => it.rows)

    splitter.add_line(line)
  }

  without_empty(splitter.finished + [splitter.current.pasted()])
}

fn without_empty(problems: [PastedProblem]) -> List<PastedProblem> {
  claim joined(result) == joined(problems)

  problems.filter(problem => not problem.rows.is_empty())
}

spec fn joined(problems: [PastedProblem]) -> [PastedRow] {
  problems.flat_map(problem => problem.rows)
}

type Splitter {
  finished: List<PastedProblem> = [],
  current: Problem = Problem {},
  waiting_number: Text? = none,
}

spec fn Splitter.rows(self) -> [PastedRow] { joined(@finished) + @current.rows }

fn Splitter.add_line(edit self, line: PastedLine) {
  claim @rows() == old @rows() + line.rows

  number: Text? = if line.numbering is none { copy @waiting_number } else { line.numbering }
  if line.has_heading or (number is some(typed) and @current.counting.starts_question(typed)) {
    @finished.push(replace(edit @current, Problem {}).pasted())
  }

  if @current.is_broken_by(line) { @current.ending.add_break(@current.above.previous) }

  // Writing the problem again has no bearing on where it ends, so a number goes on waiting past it.
  if not @current.is_only_repeated_by(line) {
    if number is not none { @current.ending.add_number() }
    @waiting_number = if passes_number_on(line) { number } else { none }
  }

  for at, row in line.rows {
    invariant @rows() == old @rows() + line.rows[..at]

    if @current.ending.gives_way_to(row, @current.above) { @finished.push(@current.start_next()) }
    @current.add(row, number is not none and at == 0)
  }
}

// A number that stands alone, or on a note, waits for the next line that isn't blank or a note.
// That may be a heading.
fn passes_number_on(line: PastedLine) -> Bool {
  has_working = line.rows.first() is some(row) and not row.is_note()
  not has_working and (line.numbering is not none or not line.has_heading)
}

// A problem whose rows are still being gathered.
type Problem {
  rows: List<PastedRow> = [],
  stranded: List<Int> = [],
  above: Above = Above {},
  counting: Counting = Counting(),
  ending: Ending = Ending(),
}

fn Problem.pasted(self) -> PastedProblem { PastedProblem { rows: @rows, stranded: @stranded } }

// A label on a check is no break, so that it can't hide a faulty step.
fn Problem.is_broken_by(self, line: PastedLine) -> Bool {
  line.follows_gap or (line.has_label and not (line.rows is [first, ..] and @is_checked_by(first)))
}

fn Problem.is_checked_by(self, row: PastedRow) -> Bool {
  @above.check_in(row) is not none or @is_repeated_by(row)
}

fn Problem.is_only_repeated_by(self, line: PastedLine) -> Bool {
  line.rows is [row] and @is_repeated_by(row)
}

fn Problem.is_repeated_by(self, row: PastedRow) -> Bool { @above.problem_again_in(row) is not none }

fn Problem.add(edit self, row: PastedRow, is_numbered: Bool) {
  claim @rows == old @rows + [row]

  reading = @above.reading_of(row)
  is_under_step = @above.previous is not none
  @above.add(row, reading)
  match reading {
    :note | :problem_again(_) => {}
    :check(check) => {
      // Unlike marking, splitting takes a check for the last step, so that a problem can end there.
      @above.previous = check.written.ends
      @ending.add_check()
    }
    :step(_) | :rounded(_) | :unreadable(_) => {
      role = @ending.role_of(row, reading, @above.problem)
      @counting.add(
        @numbered(row, is_numbered),
        content_of(row, role, is_under_step),
        is_under_step,
      )
      @ending.add(row, role, NextProblem { index: @rows.size, is_numbered })
    }
  }

  @rows.push(row)
}

fn Problem.numbered(self, row: PastedRow, is_numbered: Bool) -> Numbered {
  if is_numbered { return :itself }
  if @rows.last()?.number == row.number or row.continues() { :with_row_above } else { :not_at_all }
}

// A rounded answer in the wrong letter has no = or inequality sign, but is still mathematics.
fn content_of(row: PastedRow, role: Role, is_under_step: Bool) -> Content {
  if role is :step | :answer { return :working }
  if has_relation(row.text) { return :mistyped }
  is_rounded = is_under_step and row.as_working() is some(text) and rounded_letter(text) is not none
  if is_rounded { :mistyped } else { :words }
}

// Returns the problem that's over, and keeps any rows that go with the next.
fn Problem.start_next(edit self) -> PastedProblem {
  claim result.rows + @rows == old @rows

  next = @ending.next_problem else NextProblem { index: @rows.size, is_numbered: false }
  finished = PastedProblem { rows: @rows[..next.index], stranded: @stranded }
  moved: List<PastedRow> = @rows[next.index..]
  stranded = List.filled_by(moved.size, at => at).filter(at => @is_repeated_by(moved[at]))

  // Unlike marking, splitting doesn't read the moved rows again. The first is the mistyped problem.
  above = Above { has_typo: not moved.is_empty() }
  self = Problem { rows: moved, stranded, above, counting: @counting.passed_on(next.is_numbered) }
  finished
}
