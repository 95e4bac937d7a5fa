// Works out whether the numbers on a problem's lines count questions or steps.

pub type Counting { stage: Stage = :absent, has_numbered_step: Bool = false }

type Stage =
  | absent
  | on_words  // As in "1. x is the cost", so the line that's numbered is still to come.
  | on_problem
  | counts_questions  // A readable step under the numbered problem has no number.
  | after_question    // The problem has no number, and the last one above it was a question's.

pub type Numbered =
  | itself
  | with_row_above  // It shares that row's line or runs on from it, and so may share its number.
  | not_at_all

pub type Content =
  | words
  | mistyped  // It's mathematics, but neither a readable step nor an answer.
  | working

pub fn Counting.new() -> Counting { Counting {} }

// Takes in a row that's no note, no check and not the problem again.
pub fn Counting.add(edit self, numbered: Numbered, content: Content, is_under_step: Bool) {
  if numbered == :itself {
    if @stage == :on_problem { @has_numbered_step = true }
    if @stage == :on_problem or not is_under_step { @stage = :on_words }
  }

  has_number = numbered == :itself or (numbered == :with_row_above and @has_numbered_step)
  @stage = match @stage {
    :on_words if content != :words => :on_problem
    :on_problem if content == :working and not has_number => :counts_questions
    :after_question if numbered == :itself => :absent
    else => @stage
  }
}

// What the next problem starts with, if it comes after a break and not as a new question.
pub fn Counting.passed_on(self, is_next_numbered: Bool) -> Counting {
  stage: Stage = match @stage {
    _ if is_next_numbered => :on_problem
    :counts_questions | :after_question => :after_question
    else => :absent
  }

  Counting { stage }
}

pub fn Counting.starts_question(self, number: Str) -> Bool {
  match @stage {
    :counts_questions => true
    // A count that starts over is of this problem's steps, and a split could hide a faulty one.
    :after_question => not is_first(number)
    :absent | :on_words | :on_problem => false
  }
}

fn is_first(number: Str) -> Bool {
  name = number.lower_ascii().bytes.filter(byte => byte.is_digit() or byte.is_letter())
  name is "1" | "a" | "i" | "1a" | "1i"
}
