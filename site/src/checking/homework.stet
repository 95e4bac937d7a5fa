// Marks a student's working, line by line.
import ../algebra/chain { Chain, all_follow }
import ../algebra/line { Line, have_same_solutions }
import ../algebra/rounding { RoundedAnswer, Rounding }
import ../algebra/written { Written }
import ../method/method { is_answer }
import ../reading/reader { in_full, read_below, read_rounded_below }
import ../reading/trouble { Unreadable }
import ./above { Above, Reading }
import ./fault { Fault, find_fault }
import ./rows { PastedRow }
import ./splitting { PastedProblem }
import ./substituting {
  Check, answer_letter_of, check_text, not_a_check, read_check, read_problem_again, states_answer,
}

pub type Finding =
  | problem(Written)
  | not_checked(Written)  // The first readable line, when the problem's own line can't be read.
  | follows(Written)
  | faulty(Fault)
  | rounded(Rounding)
  | rounded_not_checked(RoundedAnswer)  // There's only a mistyped problem above it.
  | check(Check)
  | problem_again(Written)  // It's written out in a check.
  | note
  | unreadable(Unreadable)

// A stranded row wrote out the problem above this one (see PastedProblem).
pub data Row { source: PastedRow, is_stranded: Bool, finding: Finding }

// The text that an unreadable row's reason points into.
pub fn Row.quoted(self) -> Text {
  if @is_stranded or @source.is_called_check() { @source.with_check_word() } else { @source.text }
}

// The row's line of working, which neither a check nor a rounded answer is.
pub fn Row.step(self) -> Written? {
  claim (result is not none)
    == (@finding is :problem(_) | :not_checked(_) | :follows(_) | :faulty(_))

  match @finding {
    :problem(written) | :not_checked(written) | :follows(written) => written
    :faulty(found) => found.after
    :rounded(_) | :rounded_not_checked(_) | :check(_) | :problem_again(_) => none
    :note | :unreadable(_) => none
  }
}

// What the step counts as for later rows and for the solver: its ends, if it runs on.
pub fn Row.step_ends(self) -> Line? {
  claim (result is not none)
    == (@finding is :problem(_) | :not_checked(_) | :follows(_) | :faulty(_))
  claim if @step() is some(written) { result == written.ends }

  @step()?.ends
}

// What's typeset in the row, unless it's a rounded answer.
pub fn Row.formula(self) -> Written? {
  match @finding {
    :check(check) => check.written
    :problem_again(written) => written
    else => @step()
  }
}

pub fn Row.rounded_answer(self) -> RoundedAnswer? {
  match @finding {
    :rounded(rounding) => rounding.answer
    :rounded_not_checked(answer) => answer
    else => none
  }
}

fn Row.is_faulty(self) -> Bool {
  @finding is :faulty(_) or (@finding is :rounded(rounding) and not rounding.is_right())
}

// Each step is compared with the last one that could be read, so one slip is only marked once.
pub type Marking { pub readonly rows: List<Row> }
  claim is_marked_fairly(@rows)
  claim no_problem_runs_on(@rows)

pub fn mark(pasted: PastedProblem) -> Marking {
  claim result.rows.map(row => row.source) == pasted.rows
  claim every index, row in result.rows { row.is_stranded == pasted.stranded.has(index) }

  // Nobody is marked on a line that they didn't write.
  claim every index, row in result.rows { is_own_text(row, last_written(result.rows[..index])) }

  var rows = List<Row>(), above = Above {}
  for index, source in pasted.rows {
    invariant is_known_from(above, rows)
    invariant if above.previous is none and not above.has_typo {
      above.answer_letter is none and above.just_above is none
    }

    is_stranded = pasted.stranded.has(index)
    (reading, finding) = examine(source, is_stranded, above)
    rows.push(Row { source, is_stranded, finding })
    above.add(source, reading)
  }

  Marking { rows }
}

fn examine(source: PastedRow, is_stranded: Bool, above: Above) -> (Reading, Finding) {
  spec start = if source.continues() { above.just_above } else { none }
  claim is_fair(
    result.1, source, is_stranded, above.problem, above.previous, above.answer_letter, start,
    above.has_typo,
  )
  claim if result.1 is :problem(written) and start is none { not written.runs_on() }
  claim result.0 == reading_in(result.1)

  reading: Reading = if is_stranded and not source.is_note() {
    :unreadable(not_a_check(source, above.previous))
  } else {
    above.reading_of(source)
  }

  finding = judge(reading, above)
  (reading, finding)
}

fn judge(reading: Reading, above: Above) -> Finding {
  match reading {
    :note => :note
    :check(check) => :check(check)
    :problem_again(written) => :problem_again(written)
    :unreadable(reason) => :unreadable(reason)
    :rounded(answer) => {
      exact = above.previous else return :rounded_not_checked(answer)
      :rounded(Rounding(exact, answer))
    }
    :step(after) => {
      if above.previous is none and above.has_typo { return :not_checked(after) }
      before = above.previous else return :problem(after)
      if find_fault(before, after) is some(found) { :faulty(found) } else { :follows(after) }
    }
  }
}

spec fn reading_in(finding: Finding) -> Reading {
  match finding {
    :problem(written) | :not_checked(written) | :follows(written) => :step(written)
    :faulty(found) => :step(found.after)
    :rounded(rounding) => :rounded(rounding.answer)
    :rounded_not_checked(answer) => :rounded(answer)
    :check(check) => :check(check)
    :problem_again(written) => :problem_again(written)
    :note => :note
    :unreadable(reason) => :unreadable(reason)
  }
}

spec fn is_known_from(above: Above, rows: [Row]) -> Bool {
  above.problem == problem_of(rows)
    and above.previous == last_read(rows)
    and above.just_above == last_written(rows)
    and above.answer_letter == last_answer_letter(rows)
    and above.has_typo == rows.any(is_mistyped)
}

spec fn is_own_text(row: Row, just_above: Line?) -> Bool {
  text = row.source.text
  if row.rounded_answer() is some(answer) { return answer.text == text }
  if row.finding is :check(check) {
    return check.written.text() == check_text(row.source, just_above)
  }

  if row.finding is :problem_again(written) {
    return written.text() == check_text(row.source, none)
  }

  if row.step() is some(written) { written.text() == in_full(text, just_above) } else { true }
}

spec fn is_marked_fairly(rows: [Row]) -> Bool {
  every index, row in rows { is_fair_under(rows[..index], row) }
}

spec fn no_problem_runs_on(rows: [Row]) -> Bool {
  every row in rows {
    if row.finding is :problem(written) { not written.runs_on() }
  }
}

spec fn is_fair_under(above: [Row], row: Row) -> Bool {
  is_fair(
    row.finding,
    row.source,
    row.is_stranded,
    problem_of(above),
    last_read(above),
    last_answer_letter(above),
    if row.source.continues() { last_written(above) } else { none },
    above.any(is_mistyped),
  )
}

fn is_mistyped(row: Row) -> Bool {
  row.finding is :unreadable(_) and row.source.may_be_problem()
}

spec fn problem_of(rows: [Row]) -> Line? {
  claim if last_read(rows) is none { result is none }

  last = try rows.last()
  if last.finding is :problem(written) { written.ends } else { problem_of(rows[..rows.size - 1]) }
}

spec fn last_read(rows: [Row]) -> Line? {
  (try rows.last()).step_ends() else last_read(rows[..rows.size - 1])
}

// What a line that starts with = would run on from.
spec fn last_written(rows: [Row]) -> Line? {
  last = try rows.last()
  match last.finding {
    :note => last_written(rows[..rows.size - 1])
    :check(check) => check.written.ends
    else => last.step_ends()
  }
}

spec fn last_answer_letter(rows: [Row]) -> Char? {
  last = try rows.last()
  if last.step_ends() is some(line) and states_answer(line) { return line.letter }
  above = rows[..rows.size - 1]
  if last.finding is :unreadable(_) {
    return answer_letter_of(last.source, problem_of(above)) else last_answer_letter(above)
  }

  last.rounded_answer()?.letter else last_answer_letter(above)
}

// Whether this is the right finding for the text, under the last step that could be read.
spec fn is_fair(
  finding: Finding,
  source: PastedRow,
  is_stranded: Bool,
  problem: Line?,
  previous: Line?,
  answer_letter: Char?,
  just_above: Line?,
  has_typo: Bool,
) -> Bool {
  text = source.text
  if text.is_empty() { return finding == :note }
  if is_stranded { return finding == :unreadable(not_a_check(source, previous)) }
  if read_check(source, answer_letter, just_above) is some(check) {
    return finding == :check(check)
  }

  if read_problem_again(source, answer_letter, problem) is some(written) {
    return finding == :problem_again(written)
  }

  if source.is_called_check() { return finding == :unreadable(not_a_check(source, previous)) }
  rounded = read_rounded_below(text, previous, has_typo) catch reason {
    return finding == :unreadable(reason)
  }

  if rounded is some(answer) {
    exact = previous else return finding == :rounded_not_checked(answer)
    return finding is :rounded(found) and found.before == exact and found.answer == answer
  }

  after = read_below(text, previous, just_above, has_typo) catch reason {
    return finding == :unreadable(reason)
  }

  if previous is none and has_typo { return finding == :not_checked(after) }
  before = previous else return finding == :problem(after)
  if after.follows(before) { return finding == :follows(after) }
  finding is :faulty(found) and found.before == before and found.after == after
}

// With the checks taken out, and the problem wherever it's written again, every other row still has
// the right finding, unless it starts with =.
pub proof fn checks_change_no_mark(rows: [Row]) {
  require is_marked_fairly(rows)
  claim is_fair_but_for_continued(without_checks(rows))
  claim problem_of(without_checks(rows)) == problem_of(rows)
  claim last_read(without_checks(rows)) == last_read(rows)
  claim last_answer_letter(without_checks(rows)) == last_answer_letter(rows)
  claim without_checks(rows).any(is_mistyped) == rows.any(is_mistyped)

  if rows.size > 0 {
    (above, last) = (rows[..rows.size - 1], rows[rows.size - 1])
    checks_change_no_mark(above)
    prove is_fair_under(above, last)
    prove last.source.continues() or is_fair_under(without_checks(above), last)
  }
}

spec fn is_fair_but_for_continued(rows: [Row]) -> Bool {
  every index, row in rows { row.source.continues() or is_fair_under(rows[..index], row) }
}

spec fn without_checks(rows: [Row]) -> [Row] {
  rows.filter(row => row.finding is not :check(_) | :problem_again(_))
}

// With the notes taken out, every other row still has the right finding.
pub proof fn notes_change_no_mark(rows: [Row]) {
  require is_marked_fairly(rows)
  claim is_marked_fairly(without_notes(rows))
  claim problem_of(without_notes(rows)) == problem_of(rows)
  claim last_read(without_notes(rows)) == last_read(rows)
  claim last_answer_letter(without_notes(rows)) == last_answer_letter(rows)
  claim last_written(without_notes(rows)) == last_written(rows)
  claim without_notes(rows).any(is_mistyped) == rows.any(is_mistyped)

  if rows.size > 0 { notes_change_no_mark(rows[..rows.size - 1]) }
}

spec fn without_notes(rows: [Row]) -> [Row] { rows.filter(row => row.finding is not :note) }

// The lines of working from the problem up to the first fault, if the problem can be read.
pub fn Marking.sound_lines(self) -> Chain? {
  claim (result is none)
    == (has_mistyped_problem(@rows) or every row in @rows { row.finding is :note | :unreadable(_) })
  claim if result is some(sound) {
    sound.lines == lines_of(@rows[..first_fault(@rows) else @rows.size])
  }

  if mistyped_problem(@rows) is not none { return none }
  end = first_fault(@rows) else @rows.size
  proof faultless_rows_agree(@rows, end)
  lines = @rows[..end].filter_map(row => row.step_ends())
  if lines.is_empty() { none } else { Chain(lines) }
}

spec fn lines_of(rows: [Row]) -> [Line] { rows.filter_map(row => row.step_ends()) }

spec fn all_agree(rows: [Row]) -> Bool {
  all_follow(lines_of(rows)) and every row in rows {
    if row.step() is some(written) { written.follows(written.ends) }
  }
}

// Each line has the solutions of the one before, and so of the first.
proof fn faultless_rows_agree(rows: [Row], end: Int) {
  require is_marked_fairly(rows), 0 <= end <= rows.size
  require every index in 0..end { rows[index].finding is not :faulty(_) }

  claim last_read(rows[..end]) == lines_of(rows[..end]).last()
  claim all_follow(lines_of(rows[..end]))

  // A check or a rounded answer needs a line of working above it, or a mistyped problem.
  claim if lines_of(rows[..end]).is_empty() and not has_mistyped_problem(rows) {
    last_answer_letter(rows[..end]) is none
      and every row in rows[..end] { row.finding is :note | :unreadable(_) }
  }

  if end > 0 { faultless_rows_agree(rows, end - 1) }
}

pub fn first_fault(rows: [Row]) -> Int? {
  claim match result {
    some(index) => 0 <= index < rows.size and is_first_fault(rows, index)
    none => every row in rows { not is_fault(row.finding) }
  }

  rows.find_where(row => row.is_faulty())
}

// Finds the problem's own line, if that can't be read.
fn mistyped_problem(rows: [Row]) -> Int? {
  claim if result is some(index) { 0 <= index < rows.size }
  claim every index in 0..rows.size { (result == index) == is_mistyped_problem(rows, index) }

  end = rows.find_where(row => row.finding is not :note | :unreadable(_)) else rows.size
  rows[..end].find_where(is_mistyped)
}

spec fn is_mistyped_problem(rows: [Row], index: Int) -> Bool {
  require 0 <= index < rows.size

  is_mistyped(rows[index]) and every earlier in 0..index {
    rows[earlier].finding is :note | :unreadable(_) and not is_mistyped(rows[earlier])
  }
}

spec fn has_mistyped_problem(rows: [Row]) -> Bool {
  any index in 0..rows.size { is_mistyped_problem(rows, index) }
}

pub type Verdict =
  | faulty_at(Int)
  | unreadable_at(Int)
  | only_notes
  | not_started
  | unfinished
  | false_check_at(Int)  // But for this check, it would be solved.
  | solved

pub fn Marking.verdict(self) -> Verdict {
  // A problem whose own line can't be read is never called right, and that's the line to be named.
  claim every index in 0..@rows.size {
    if is_mistyped_problem(@rows, index) { result == :unreadable_at(@rows[index].source.number) }
  }

  // Otherwise a student is told of a fault just when some readable step, or its ends, doesn't have
  // the problem's solutions, or some rounding is wrong.
  claim has_mistyped_problem(@rows)
    or (result is :faulty_at(_)) == not (all_agree(@rows) and are_roundings_right(@rows))

  // Working with a bad line is never called right, and the line that's named is the first faulty
  // one.
  claim if result is :solved | :false_check_at(_) | :unfinished { are_right(@rows) }
  claim every index in 0..@rows.size {
    if is_first_fault(@rows, index) and not has_mistyped_problem(@rows) {
      result == :faulty_at(@rows[index].source.number)
    }
  }

  claim (result is :only_notes) == every row in @rows { row.finding is :note }

  // Each verdict is only given when it's true.
  claim match result {
    :faulty_at(number) => any index in 0..@rows.size {
      is_first_fault(@rows, index) and @rows[index].source.number == number
    }
    :unreadable_at(number) => any index in 0..@rows.size {
      (is_mistyped_problem(@rows, index) or is_first_unreadable(@rows, index))
        and @rows[index].source.number == number
    }
    :only_notes | :not_started => working_of(@rows).size <= 1 and are_right(@rows)
    :unfinished => not ends_in_answer(@rows)
    :false_check_at(number) => any index, row in @rows {
      is_false_check(row) and are_checks_true(@rows[..index]) and row.source.number == number
    }
    :solved => are_checks_true(@rows)
  }

  claim if result is :solved | :false_check_at(_) | :unfinished { working_of(@rows).size > 1 }
  claim if result is :solved | :false_check_at(_) { ends_in_answer(@rows) }

  if mistyped_problem(@rows) is some(index) { return :unreadable_at(@rows[index].source.number) }
  proof faults_change_the_solutions(@rows)
  if first_fault(@rows) is some(index) { return :faulty_at(@rows[index].source.number) }
  if @rows.first_where(row => row.finding is :unreadable(_)) is some(row) {
    return :unreadable_at(row.source.number)
  }

  if @rows.all(row => row.finding is :note) { return :only_notes }
  working = @rows.filter(row => row.finding is not :check(_) | :problem_again(_) | :note)
  if working.size <= 1 { return :not_started }
  if working[working.size - 1].step_ends() is some(last) and not is_answer(last) {
    return :unfinished
  }

  row = @rows.first_where(is_false_check) else return :solved
  :false_check_at(row.source.number)
}

fn is_false_check(row: Row) -> Bool { row.finding is :check(check) and not check.is_true() }

spec fn are_checks_true(rows: [Row]) -> Bool {
  every row in rows {
    if row.finding is :check(check) { check.is_true() }
  }
}

spec fn is_first_fault(rows: [Row], index: Int) -> Bool {
  require 0 <= index < rows.size

  is_fault(rows[index].finding)
    and every earlier in 0..index { not is_fault(rows[earlier].finding) }
}

spec fn is_fault(finding: Finding) -> Bool {
  match finding {
    :faulty(_) => true
    :rounded(rounding) => not rounding.is_right()
    else => false
  }
}

spec fn is_first_unreadable(rows: [Row], index: Int) -> Bool {
  require 0 <= index < rows.size

  rows[index].finding is :unreadable(_) and are_right(rows[..index])
}

spec fn are_right(rows: [Row]) -> Bool {
  are_roundings_right(rows) and every row in rows {
    row.finding is :problem(_) | :follows(_) | :rounded(_) | :check(_) | :problem_again(_) | :note
  }
}

spec fn are_roundings_right(rows: [Row]) -> Bool {
  every row in rows {
    if row.finding is :rounded(rounding) { rounding.is_right() }
  }
}

// The steps and the rounded answers.
spec fn working_of(rows: [Row]) -> [Row] {
  rows.filter(row => row.step_ends() is not none or row.finding is :rounded(_))
}

spec fn ends_in_answer(rows: [Row]) -> Bool {
  last = working_of(rows).last() else return false
  last.finding is :rounded(_) or (last.step_ends() is some(line) and is_answer(line))
}

// A step that isn't faulty has the solutions of its own ends.
proof fn faultless_row_is_whole(rows: [Row], index: Int) {
  require is_marked_fairly(rows), no_problem_runs_on(rows), not has_mistyped_problem(rows)
  require 0 <= index < rows.size
  require rows[index].finding is not :faulty(_)
  claim if rows[index].step() is some(written) { written.follows(written.ends) }

  above = rows[..index]
  if last_read(above) is none { nothing_is_read(rows, index) }
}

proof fn nothing_is_read(rows: [Row], end: Int) {
  require is_marked_fairly(rows), 0 <= end <= rows.size, last_read(rows[..end]) is none
  require not has_mistyped_problem(rows)
  claim last_answer_letter(rows[..end]) is none and last_written(rows[..end]) is none
  claim every row in rows[..end] {
    row.finding is :note | :unreadable(_) and not is_mistyped(row)
  }

  if end > 0 { nothing_is_read(rows, end - 1) }
}

// The first faulty step differs from the one before, and so from the problem.
proof fn faults_change_the_solutions(rows: [Row]) {
  require is_marked_fairly(rows), no_problem_runs_on(rows), not has_mistyped_problem(rows)
  claim (first_fault(rows) is none) == (all_agree(rows) and are_roundings_right(rows))

  lines = lines_of(rows)
  end = first_fault(rows) else rows.size
  faultless_rows_agree(rows, end)
  if end == rows.size {
    prove every index, row in rows {
      if row.step() is some(written) { written.follows(written.ends) }
    } by {
      faultless_row_is_whole(rows, index)
    }
  }

  if end < rows.size and rows[end].finding is :faulty(found) {
    prove rows == rows[..end] + [rows[end]] + rows[end + 1..]
    prove lines[lines_of(rows[..end]).size] == found.after.ends
    prove not have_same_solutions(lines[0], found.after.ends)
      or not found.after.follows(found.after.ends)
  }
}
