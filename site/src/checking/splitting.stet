// Splits pasted homework into problems.
import ../algebra/line { Line }
import ../algebra/written { Written }
import ../method/draft { Start, start_from }
import ../method/method { is_isolated }
import ../reading/reader {
  is_continued, read_below, read_rounded, read_rounded_below, read_step, unknown_of,
}
import ../reading/spaces { plainly_spaced }
import ../reading/signs { has_relation }
import ./check_word { after_check_word }
import ./labels { take_labels }
import ./notes { step_start }
import ./rows { PastedRow, ends_in_check_word, rows_of, says_check, worded_lines }
import ./substituting { answer_letter_of, read_check, read_problem_again, states_answer }

// A problem whose lines are still being gathered.
type Problem {
  lines: List<PastedRow> = [],
  own_line: Line? = none,  // It's none if the problem is mistyped.
  last_read: Line? = none,
  answer_letter: Char? = none,
  just_above: Line? = none,
  is_answered: Bool = false,  // A rounded or unreadable answer has come since its last step.
  numbering: Numbering = :absent,
  has_numbered_step: Bool = false,
  closing: Closing = :open,
  next_problem: OwnLine? = none,
}

type Closing =
  | open
  | closed   // A gap or a label has come after its answer, with nothing readable since.
  | checked  // Only checks have been read since.

// The unreadable line that the next problem starts from, if working turns up under it.
data OwnLine { index: Int, is_numbered: Bool }

// What a problem's lines have shown so far of whether numbers count questions or steps.
type Numbering =
  | absent
  | on_words  // As in "1. x is the cost", so the line that's numbered is still to come.
  | on_problem
  | counts_questions  // A readable step under the numbered problem has no number.
  | after_question    // The problem has no number, and the last one above it was a question's.

pub fn split_problems(homework: Str) -> List<List<PastedRow>> {
  // Each line with more than a label or "Check" on it is kept once, in order, with its own number.
  claim are_kept(joined(result), worded_lines(plainly_spaced(homework).lines()))
  claim every problem in result { not problem.is_empty() }

  var problems = List<List<PastedRow>>(), current = Problem {}, follows_gap = false
  var lone_number: Text? = none, follows_check_word = false, opens_check = false
  plain = plainly_spaced(homework)
  lines = plain.lines()
  for index, line in lines {
    invariant are_kept(joined(problems) + current.lines, worded_lines(lines[..index]))
    invariant follows_check_word == ends_in_check_word(lines[..index])

    labels = take_labels(line)
    number: Text? = if labels.number is some(typed) { typed } else { lone_number }
    if labels.has_heading or (number is some(typed) and starts_question(current, typed)) {
      problems.push(replace(edit current, Problem {}).lines)
    }

    var rows = rows_of(labels, index + 1, follows_check_word)
    if opens_check { current.label_repeat(edit rows) }
    text = rows.first()?.text else ""
    only_repeats = rows.size == 1 and current.is_repeated_by(text)

    // A gap only ends a problem that has reached an answer, so that it doesn't hide a faulty step.
    // Nor may a label on a check hide one.
    if follows_gap
        or (labels.has_label and not says_check(labels) and not current.is_checked_by(text)) {
      current.close()
    }

    // A problem with its own number takes no lines from above it.
    if number is not none and not only_repeats { current.next_problem = none }
    problems.append(current.add_all(rows, number is not none))
    follows_gap = labels.text.is_empty()
    follows_check_word = text.is_empty() and (follows_check_word or says_check(labels))
    opens_check = step_start(text) is none
      and (opens_check or follows_check_word or after_check_word(text) is not none)

    // A number that stands alone, or on a note, waits for the next line that isn't blank, a note or
    // the problem again. That may be a heading.
    is_waiting = text.is_empty() and (labels.number is not none or not labels.has_heading)
    if not only_repeats {
      lone_number = if is_waiting { number } else { none }
    }
  }

  without_empty(problems + [current.lines])
}

fn without_empty(problems: [List<PastedRow>]) -> List<List<PastedRow>> {
  claim joined(result) == joined(problems)

  problems.filter(problem => not problem.is_empty())
}

spec fn joined(problems: [List<PastedRow>]) -> [PastedRow] { problems.flat_map(lines => lines) }

// The rows are those that were typed, though "Check:" may have been put back in front of some.
spec fn are_kept(rows: [PastedRow], typed: [PastedRow]) -> Bool {
  rows.size == typed.size and every at, row in rows {
    own = typed[at]
    row.number == own.number
      and row.notes == own.notes
      and (row.text == own.text or row.text == "Check: ".bytes + own.text.bytes)
  }
}

fn Problem.is_checked_by(self, text: Str) -> Bool {
  read_check(text, @answer_letter, @just_above) is not none or @is_repeated_by(text)
}

fn Problem.is_repeated_by(self, text: Str) -> Bool {
  read_problem_again(text, @answer_letter, @own_line) is not none
}

// Puts "Check:" back in front of the first mathematics after the word, if that's the problem again.
fn Problem.label_repeat(self, edit rows: List<PastedRow>) {
  claim are_kept(rows, old rows)
  claim (rows.first()?.text else "").is_empty() == ((old rows).first()?.text else "").is_empty()

  first = rows.first() else return
  with_word = "Check: {first.text}"
  if not first.is_note() and @is_repeated_by(with_word) { rows[0].text = with_word }
}

// Adds the rows of one line, and returns the lines of any problems that they bring to an end.
fn Problem.add_all(edit self, rows: [PastedRow], is_numbered: Bool) -> List<List<PastedRow>> {
  claim joined(result) + @lines == old @lines + rows

  var finished = List<List<PastedRow>>()
  for at, row in rows {
    invariant joined(finished) + @lines == old @lines + rows[..at]

    if @closing != :open and @gives_way_to(row.text) { finished.push(@start_next()) }
    @add(row, is_numbered and at == 0)
  }

  finished
}

fn Problem.add(edit self, line: PastedRow, is_numbered: Bool) {
  claim @lines == old @lines + [line]

  has_typo = @last_read is none and @lines.any(above => may_be_problem(above.text))
  shares_line = @lines.last()?.number == line.number
  @lines.push(line)
  if line.is_note() { return }

  // A check says nothing of what the numbers count, and doesn't reopen the problem.
  if read_check(line.text, @answer_letter, @just_above) is some(check) {
    @last_read = check.written.ends
    @just_above = check.written.ends
    if @closing == :closed { @closing = :checked }
    return
  }

  // Writing the problem again has no bearing on where it ends.
  if @is_repeated_by(line.text) {
    @just_above = none
    return
  }

  written: Line? = read_below(line.text, @last_read, @just_above, has_typo).ends catch _ { none }
  rounded = read_rounded_below(line.text, @last_read, has_typo) catch _ { none }
  answer_letter = if written is none {
    rounded?.letter else answer_letter_of(line.text, @own_line)
  } else {
    none
  }

  // After a break, "x = 2(x + 3" is a mistyped problem, since with its bracket it would start one.
  may_be_next = @closing != :open and may_open_next(line.text)
  is_answer = answer_letter is not none and not (may_be_next and repeats_letter(line.text))
  is_working = written is not none or is_answer
  @just_above = written

  // The number on a step covers whatever shares its line or runs on from it.
  if is_numbered and @numbering is :on_problem { @has_numbered_step = true }
  is_covered = is_numbered or (@has_numbered_step and (shares_line or is_continued(line.text)))
  if is_numbered and (@last_read is none or @numbering is :on_problem) { @numbering = :on_words }
  @numbering = match @numbering {
    :on_words if has_relation(line.text) or is_working => :on_problem
    :on_words if @last_read is not none and rounded_letter(line.text) is not none => :on_problem
    :on_problem if is_working and not is_covered => :counts_questions
    :after_question if is_numbered => :absent
    else => @numbering
  }

  if answer_letter is not none { @answer_letter = answer_letter }
  if written is some(step) {
    if states_answer(step) { @answer_letter = step.letter }
    if @last_read is none and not has_typo { @own_line = step }
    @last_read = step
  }

  if is_working {
    @is_answered = is_answer
    @closing = :open
  } else if may_be_next and @next_problem is none {
    @next_problem = OwnLine { index: @lines.size - 1, is_numbered }
  }
}

fn Problem.close(edit self) {
  claim @lines == old @lines

  // Only lines below the first gap since anything was read can go with the next problem.
  if @closing != :closed { @next_problem = none }
  @closing = if @has_ended() { :closed } else { :open }
}

// Returns the lines of the problem that's over.
fn Problem.start_next(edit self) -> List<PastedRow> {
  claim result + @lines == old @lines

  own = @next_problem else OwnLine { index: @lines.size, is_numbered: false }
  numbering: Numbering = match @numbering {
    _ if own.is_numbered => :on_problem
    :counts_questions | :after_question => :after_question
    else => :absent
  }

  finished: List<PastedRow> = @lines[..own.index]
  self = Problem { lines: copy @lines[own.index..], numbering }
  finished
}

// Whether a line that can't be read would be a problem's own line, if it came first.
pub fn may_be_problem(text: Str) -> Bool { has_relation(text) and after_check_word(text) is none }

// An answer in the wrong letter can't, since the next problem would take its unknown from it.
fn may_open_next(text: Str) -> Bool {
  may_be_problem(text) and not is_continued(text) and as_problem(text) is none
}

// Whether the letter that the line starts with comes again, ahead of any other letter or word.
fn repeats_letter(text: Str) -> Bool {
  rest = text.bytes[1..]
  at = rest.find_where(byte => byte.is_letter()) else return false
  rest[at].lower_ascii() == text[0].lower_ascii() and rest.get(at + 1)?.is_letter() != true
}

fn starts_question(so_far: Problem, number: Str) -> Bool {
  match so_far.numbering {
    :counts_questions => true
    // A count that starts over is of this problem's steps, and a split could hide a faulty one.
    :after_question => not is_first(number)
    :absent | :on_words | :on_problem => false
  }
}

fn is_first(number: Str) -> Bool {
  name = number.lower_ascii().bytes.filter(byte => byte.is_digit() or byte.is_letter())
  name is "1" | "a" | "i" | "1a" | "1i"
}

// A line such as "x = 1 + 2" is taken for another try at the answer, unless it's in a new letter
// and under a mistyped problem.
fn Problem.gives_way_to(self, text: Str) -> Bool {
  start = as_problem(text)
  if start is some(line) and not is_isolated(line) { return true }
  letter = start?.line.letter else rounded_letter(text) else return false
  @last_read?.letter.lower_ascii() != letter.lower_ascii() and @next_problem is not none
}

fn Problem.has_ended(self) -> Bool {
  if @is_answered or (@last_read is some(written) and is_ending(written)) { return true }

  // An answer in the wrong letter can't be read, but is still an ending if it comes last. A problem
  // that runs on is only mistyped.
  row = @lines.last_where(line => not (line.is_note() or @is_repeated_by(line.text)))
    else return false
  if rounded_letter(row.text) is not none { return @last_read is not none }
  last = read_alone(row.text) else return false
  is_ending(last.ends) and (@last_read is not none or not last.runs_on())
}

// A line with no unknown, such as "0 = 5" or "no solution", is an ending too.
fn is_ending(line: Line) -> Bool { states_answer(line) or not line.has_unknown() }

fn as_problem(text: Str) -> Start? {
  line = (try read_alone(text)).ends
  if line.has_unknown() { start_from(line) } else { none }
}

// The letter of a rounded answer, or none for any other line.
fn rounded_letter(text: Str) -> Char? {
  (read_rounded(text, none) catch _ { none })?.letter
}

// Reads a line in its own letter, if it has one.
fn read_alone(text: Str) -> Written? {
  letter = unknown_of(text) catch _ { 'x' }
  read_step(text, letter) catch _ { none }
}
