// Splits pasted homework into problems, and takes the numbering and linking words off its lines.
import ../algebra/line { Line }
import ../method/draft { Start, start_from }
import ../method/method { is_isolated }
import ../reading/reader { read_attempt, read_below, read_problem }

// The number is the line's place in what was pasted, counting blank lines.
pub data PastedLine { number: Int, text: Text }

// A problem whose lines are still being gathered.
type Problem { lines: List<PastedLine> = [], last_read: Line? = none }

const digits = ascii_set("0123456789")
const heading_words: List<Str> = ["question ", "problem ", "exercise ", "q"]

const linking_words: List<Str> = [
  "<=>", "=>", "->", "⇔", "⇒", "→", "∴", "•", "so ", "therefore ", "solve:", "solve ", "answer:",
]

pub fn split_problems(homework: Str) -> List<List<PastedLine>> {
  var problems = List<List<PastedLine>>(), current = Problem {}, follows_gap = false
  plainly_spaced = homework.replace("\u{a0}", " ")
  for index, raw in plainly_spaced.lines() {
    heading = after_heading(raw.trim())
    unheaded = heading else raw.trim()
    numbered = after_numbering(unheaded)
    text = without_links(numbered else unheaded)
    is_set_off = follows_gap or numbered is not none
    if heading is not none or (is_set_off and starts_afresh(current, text)) {
      problems.push(replace(edit current, Problem {}).lines)
    }

    follows_gap = text.is_empty()
    if not text.is_empty() { current.add(PastedLine { number: index + 1, text }) }
  }

  (problems + [current.lines]).filter(problem => not problem.is_empty())
}

fn Problem.add(edit self, line: PastedLine) {
  @lines.push(line)
  @last_read = read_below(line.text, @last_read) catch _ { return }
}

// A gap only ends a problem that has reached an answer, so that it doesn't hide a faulty step.
fn starts_afresh(so_far: Problem, text: Str) -> Bool {
  next = as_problem(text) else return false
  so_far.has_ended() and not is_isolated(next)
}

fn Problem.has_ended(self) -> Bool {
  if @last_read is some(written) and is_ending(written.text) { return true }

  // An answer in the wrong letter can't be read, but is still an ending if it comes last.
  @lines.last() is some(last) and is_ending(last.text)
}

fn is_ending(text: Str) -> Bool {
  if as_problem(text) is some(start) { return is_isolated(start) and start.terms().size == 2 }

  // A line with no unknown, such as "0 = 5" or "no solution", is an ending too.
  _ = read_attempt(text, 'x') catch _ { return false }
  true
}

fn as_problem(text: Str) -> Start? {
  start_from(read_problem(text)) catch _ { none }
}

// Returns what follows a heading such as "Q2." or "---".
fn after_heading(text: Str) -> Str? {
  if text.size >= 3 and text.bytes.all(byte => byte == '-') { return "" }
  heading_words.filter_map(word => after_counted(word, text)).first()
}

// Returns what follows "2)", "b)", "(b)", "2. " or "Step 2:".
fn after_numbering(text: Str) -> Str? {
  count_end = text.bytes.skip(0, digits)
  rest = text[count_end..]
  if count_end > 0 {
    return rest.strip_prefix(")") else rest.strip_prefix(". ") else rest.strip_prefix(".\t")
  }

  match text.bytes {
    ['a'..='h', ')', ..] => text[2..]
    // This is only a label if the unknown is some other letter.
    ['(', 'a'..='h', ')', ..] if text.bytes.any(byte => byte is 'i'..='z') => text[3..]
    else => after_counted("step ", text)
  }
}

fn after_counted(word: Str, text: Str) -> Str? {
  if not text.lower_ascii().starts_with(word) { return none }
  end = text.bytes.skip(word.size, digits)
  if end == word.size { return none }

  // The point of "Q1 .5x = 2" belongs to the number, so only one that touches the count is dropped.
  text[end + (if text.get(end) is some('.' | ':' | ')') { 1 } else { 0 })..].trim()
}

fn without_links(text: Str) -> Str {
  lower = text.trim().lower_ascii()
  link = linking_words.first_where(word => lower.starts_with(word)) else ""
  text.trim()[link.size..].trim().trim_suffix(".").trim_suffix(",")
}
