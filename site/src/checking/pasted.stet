// Splits pasted homework into problems, and takes the numbering and linking words off its lines.
import ../algebra/line { Line }
import ../method/draft { Start, start_from }
import ../method/method { is_isolated }
import ../reading/reader { read_attempt, read_below, read_problem }
import ../reading/tokens { has_relation }

// The number is the line's place in what was pasted, counting blank lines.
pub data PastedLine { number: Int, text: Text }

// A problem whose lines are still being gathered.
type Problem {
  lines: List<PastedLine> = [],
  last_read: Line? = none,
  numbering: Numbering = :absent,
}

// What a problem's lines have shown so far of whether numbers count questions or steps.
type Numbering =
  | absent
  | on_words  // As in "1. Find x", so the problem's own line is still to come.
  | on_problem
  | counts_questions  // A readable step under the numbered problem has no number.
  | after_question    // The problem has no number, and the last one above it was a question's.

const digits = ascii_set("0123456789")
const first_numbers: List<Str> = ["1.", "1)", "a)", "(a)"]
const heading_words: List<Str> = ["question ", "problem ", "exercise ", "q"]

const linking_words: List<Str> = [
  "<=>", "=>", "->", "⇔", "⇒", "→", "∴", "•", "so ", "therefore ", "solve:", "solve ", "answer:",
]

pub fn split_problems(homework: Str) -> List<List<PastedLine>> {
  var problems = List<List<PastedLine>>(), current = Problem {}, follows_gap = false
  var lone_number: Text? = none
  plainly_spaced = homework.replace("\u{a0}", " ")
  for index, raw in plainly_spaced.lines() {
    heading = after_heading(raw.trim())
    unheaded = heading else raw.trim()
    own_number = leading_number(unheaded)
    number: Text? = if own_number is some(typed) { typed } else { lone_number }
    unlabeled =
      own_number.map(typed => unheaded[typed.size..]) else after_counted("step ", unheaded)
    text = without_links(unlabeled else unheaded)
    is_set_off = follows_gap or unlabeled is not none
    if heading is not none or (number is some(typed) and starts_question(current, typed)) {
      problems.push(replace(edit current, Problem {}).lines)
    } else if is_set_off and starts_afresh(current, text) {
      is_after_question = current.numbering is :counts_questions | :after_question
      numbering: Numbering = if is_after_question { :after_question } else { :absent }
      problems.push(replace(edit current, Problem { numbering }).lines)
    }

    follows_gap = text.is_empty()

    // A number that stands alone waits for the next line that isn't blank, which may be a heading.
    is_waiting = text.is_empty() and (own_number is not none or heading is none)
    lone_number = if is_waiting { number } else { none }
    if not text.is_empty() {
      current.add(PastedLine { number: index + 1, text }, number is not none)
    }
  }

  (problems + [current.lines]).filter(problem => not problem.is_empty())
}

fn Problem.add(edit self, line: PastedLine, is_numbered: Bool) {
  written: Line? = read_below(line.text, @last_read) catch _ { none }
  if is_numbered and @last_read is none { @numbering = :on_words }
  @numbering = match @numbering {
    :on_words if has_relation(line.text) => :on_problem
    :on_problem if written is not none and not is_numbered => :counts_questions
    :after_question if is_numbered => :absent
    else => @numbering
  }

  if written is not none { @last_read = written }
  @lines.push(line)
}

fn starts_question(so_far: Problem, number: Str) -> Bool {
  match so_far.numbering {
    :counts_questions => true
    // A count that starts over is of this problem's steps, and a split could hide a faulty one.
    :after_question => not first_numbers.has(number)
    :absent | :on_words | :on_problem => false
  }
}

// A gap only ends a problem that has reached an answer, so that it doesn't hide a faulty step.
fn starts_afresh(so_far: Problem, text: Str) -> Bool {
  next = as_problem(text) else return false
  so_far.has_ended() and not is_isolated(next)
}

fn Problem.has_ended(self) -> Bool {
  if @last_read is some(written) and is_ending(written.text) { return true }

  // An answer in the wrong letter can't be read, but is still an ending if it comes last.
  @lines.last() is some(last) and is_ending(last.text)
}

fn is_ending(text: Str) -> Bool {
  if as_problem(text) is some(start) { return is_isolated(start) and start.terms().size == 2 }

  // A line with no unknown, such as "0 = 5" or "no solution", is an ending too.
  _ = read_attempt(text, 'x') catch _ { return false }
  true
}

fn as_problem(text: Str) -> Start? {
  start_from(read_problem(text)) catch _ { none }
}

// Returns what follows a heading such as "Q2." or "---".
fn after_heading(text: Str) -> Str? {
  if text.size >= 3 and text.bytes.all(byte => byte == '-') { return "" }
  heading_words.filter_map(word => after_counted(word, text)).first()
}

// Returns the "2)", "b)", "(b)" or "2." that a line starts with.
fn leading_number(text: Str) -> Str? {
  count_end = text.bytes.skip(0, digits)
  rest = text[count_end..]
  if count_end > 0 and rest.bytes is [')', ..] | ['.'] | ['.', ' ' | '\t', ..] {
    return text[..count_end + 1]
  }

  match text.bytes {
    ['a'..='h', ')', ..] => text[..2]
    ['(', 'a'..='h', ')'] => text
    // With more after it, this is only a label if the unknown is some other letter.
    ['(', 'a'..='h', ')', ..] if text.bytes.any(byte => byte is 'i'..='z') => text[..3]
    else => none
  }
}

fn after_counted(word: Str, text: Str) -> Str? {
  if not text.lower_ascii().starts_with(word) { return none }
  end = text.bytes.skip(word.size, digits)
  if end == word.size { return none }

  // The point of "Q1 .5x = 2" belongs to the number, so only one that touches the count is dropped.
  text[end + (if text.get(end) is some('.' | ':' | ')') { 1 } else { 0 })..].trim()
}

fn without_links(text: Str) -> Str {
  lower = text.trim().lower_ascii()
  link = linking_words.first_where(word => lower.starts_with(word)) else ""
  text.trim()[link.size..].trim().trim_suffix(".").trim_suffix(",")
}
