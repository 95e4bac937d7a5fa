// Reads a problem's rows in turn, since what a row is depends on those above it. Splitting and
// marking both read them this way, and splitting.stet names the two places where it departs from
// that.
import ../algebra/line { Line }
import ../algebra/rounding { RoundedAnswer }
import ../algebra/written { Written }
import ../reading/reader { read_below, read_rounded_below }
import ../reading/trouble { Unreadable }
import ./rows { PastedRow }
import ./substituting {
  Check, answer_letter_of, not_a_check, read_check, read_problem_again, states_answer,
}

// What a row is, before it's judged.
pub type Reading =
  | note
  | check(Check)
  | problem_again(Written)
  | rounded(RoundedAnswer)
  | step(Written)
  | unreadable(Unreadable)

// What the rows so far have shown. A run-on line counts as its ends.
pub data Above {
  problem: Line? = none,        // It stays none if the problem is mistyped.
  previous: Line? = none,       // The last step that could be read.
  just_above: Line? = none,     // What a row that starts with = would run on from.
  answer_letter: Char? = none,  // The unknown, once there's an answer that a check can go under.
  has_typo: Bool = false,       // An unreadable row would have been the problem, had it come first.
}

pub fn Above.reading_of(self, row: PastedRow) -> Reading {
  if row.is_note() { return :note }
  if @check_in(row) is some(check) { return :check(check) }
  if @problem_again_in(row) is some(written) { return :problem_again(written) }
  text = row.as_working() else return :unreadable(not_a_check(row, @previous))
  rounded = read_rounded_below(text, @previous, @has_typo) catch reason {
    return :unreadable(reason)
  }

  if rounded is some(answer) { return :rounded(answer) }
  written = read_below(text, @previous, @start_of(row), @has_typo) catch reason {
    return :unreadable(reason)
  }

  :step(written)
}

pub fn Above.check_in(self, row: PastedRow) -> Check? {
  read_check(row, @answer_letter, @start_of(row))
}

pub fn Above.problem_again_in(self, row: PastedRow) -> Written? {
  read_problem_again(row, @answer_letter, @problem)
}

// What the row runs on from, if it starts with =.
fn Above.start_of(self, row: PastedRow) -> Line? {
  if row.continues() { @just_above } else { none }
}

pub fn Above.add(edit self, row: PastedRow, reading: Reading) {
  if reading is :note { return }
  @just_above = none
  match reading {
    :note | :problem_again(_) => {}
    :check(check) => @just_above = check.written.ends
    :rounded(answer) => @answer_letter = answer.letter
    :step(written) => {
      if @previous is none and not @has_typo { @problem = written.ends }
      if states_answer(written.ends) { @answer_letter = written.ends.letter }
      @previous = written.ends
      @just_above = written.ends
    }
    :unreadable(_) => {
      if row.may_be_problem() { @has_typo = true }
      if answer_letter_of(row, @problem) is some(letter) { @answer_letter = letter }
    }
  }
}
