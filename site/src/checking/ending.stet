// Works out where a problem ends when no number or heading says so. That takes an answer, then a
// break, which is a gap or a label, and then a line that could be a problem.
import ../algebra/line { Line }
import ../algebra/written { Written }
import ../method/draft { Start, start_from }
import ../method/method { is_isolated }
import ../reading/reader { read_rounded, read_step, unknown_of }
import ./above { Above, Reading }
import ./rows { PastedRow }
import ./substituting { answer_letter_of, states_answer }

// What a row is to the end of its problem, if it's no note, no check and not the problem again.
pub type Role =
  | step
  | answer        // It's rounded, or can't be read.
  | next_problem  // It can't be read, and starts the next problem if working turns up under it.
  | stray

// Where a mistyped next problem is, among this one's rows.
pub data NextProblem { index: Int, is_numbered: Bool }

pub type Ending {
  closing: Closing = :open,
  is_answered: Bool = false,  // A rounded or unreadable answer has come since its last step.
  last_text: Text? = none,    // That of the last row with a role, unless it's called a check.
  pub readonly next_problem: NextProblem? = none,
}

type Closing =
  | open
  | closed   // A break has come after its answer, with nothing readable since.
  | checked  // Only checks have been read since.

pub fn Ending.new() -> Ending { Ending {} }

pub fn Ending.role_of(self, row: PastedRow, reading: Reading, problem: Line?) -> Role {
  if reading is :step(_) { return :step }
  if reading is :rounded(_) { return :answer }

  // After a break, "x = 2(x + 3" is a mistyped problem, since with its bracket it would start one.
  may_be_next = @closing != :open and may_open_next(row)
  looks_like_answer = answer_letter_of(row, problem) is not none
  if looks_like_answer and not (may_be_next and repeats_letter(row.text)) { return :answer }
  if may_be_next { :next_problem } else { :stray }
}

// The place is where the next problem would start, if this row were its own line.
pub fn Ending.add(edit self, row: PastedRow, role: Role, place: NextProblem) {
  @last_text = row.as_working().map(text => Text(text))
  match role {
    :step | :answer => {
      @is_answered = role == :answer
      @closing = :open
    }
    :next_problem => if @next_problem is none { @next_problem = place }
    :stray => {}
  }
}

// A check doesn't reopen the problem.
pub fn Ending.add_check(edit self) {
  if @closing == :closed { @closing = :checked }
}

// A break only closes a problem that has reached an answer, so that it doesn't hide a faulty step.
pub fn Ending.add_break(edit self, previous: Line?) {
  // Only lines below the first break since anything was read can go with the next problem.
  if @closing != :closed { @next_problem = none }
  @closing = if @has_answer(previous) { :closed } else { :open }
}

// A problem with its own number takes no lines from above it.
pub fn Ending.add_number(edit self) { @next_problem = none }

// Whether the row starts the next problem. A line such as "x = 1 + 2" is taken for another try at
// the answer, unless it's in a new letter and under a mistyped problem.
pub fn Ending.gives_way_to(self, row: PastedRow, above: Above) -> Bool {
  if @closing == :open or above.problem_again_in(row) is not none { return false }
  text = row.as_working() else return false
  start = as_problem(text)
  if start is some(line) and not is_isolated(line) { return true }
  letter = start?.line.letter else rounded_letter(text) else return false
  above.previous?.letter.lower_ascii() != letter.lower_ascii() and @next_problem is not none
}

fn Ending.has_answer(self, previous: Line?) -> Bool {
  if @is_answered or (previous is some(line) and is_ending(line)) { return true }

  // An answer in the wrong letter can't be read, but is still an ending if it comes last. A problem
  // that runs on is only mistyped.
  text = @last_text else return false
  if rounded_letter(text) is not none { return previous is not none }
  last = read_alone(text) else return false
  is_ending(last.ends) and (previous is not none or not last.runs_on())
}

// An answer in the wrong letter can't, since the next problem would take its unknown from it.
fn may_open_next(row: PastedRow) -> Bool {
  row.may_be_problem() and not row.continues() and as_problem(row.text) is none
}

// Whether the letter that the line starts with comes again, ahead of any other letter or word.
fn repeats_letter(text: Str) -> Bool {
  rest = text.bytes[1..]
  at = rest.find_where(byte => byte.is_letter()) else return false
  rest[at].lower_ascii() == text[0].lower_ascii() and rest.get(at + 1)?.is_letter() != true
}

// A line with no unknown, such as "0 = 5" or "no solution", is an ending too.
fn is_ending(line: Line) -> Bool { states_answer(line) or not line.has_unknown() }

fn as_problem(text: Str) -> Start? {
  line = (try read_alone(text)).ends
  if line.has_unknown() { start_from(line) } else { none }
}

// The letter of a rounded answer, or none for any other line.
pub fn rounded_letter(text: Str) -> Char? {
  (read_rounded(text, none) catch _ { none })?.letter
}

// Reads a line in its own letter, if it has one.
fn read_alone(text: Str) -> Written? {
  letter = unknown_of(text) catch _ { 'x' }
  read_step(text, letter) catch _ { none }
}
