// Takes the heading, numbering and linking words off a pasted line.
import ../reading/tokens { after_spaces }

const digits = ascii_set("0123456789")
const digits_and_points = ascii_set("0123456789.")
const heading_words: List<Str> = ["question ", "problem ", "exercise ", "q"]

const linking_words: List<Str> = [
  "<=>", "=>", "->", "⇔", "⇒", "→", "∴", "•", "so ", "therefore ", "solve:", "solve ", "answer:",
]

// A label is either a number, such as "2)", or the likes of "Step 2:". The text is what's left.
pub data LineParts { has_heading: Bool, has_label: Bool, number: Str?, text: Str }

pub fn take_apart(line: Str) -> LineParts {
  heading = after_heading(line.trim())
  unheaded = heading else line.trim()
  number = leading_number(unheaded)
  unlabeled = number.map(typed => unheaded[typed.size..]) else after_counted("step ", unheaded)
  text = without_links(unlabeled else unheaded)
  LineParts { has_heading: heading is not none, has_label: unlabeled is not none, number, text }
}

// Returns what follows a heading such as "Q2." or "---".
fn after_heading(text: Str) -> Str? {
  if text.size >= 3 and text.bytes.all(byte => byte == '-') { return "" }
  heading_words.filter_map(word => after_counted(word, text)).first()
}

// Returns the "2)", "b)", "(b)" or "2." that a line starts with.
fn leading_number(text: Str) -> Str? {
  count_end = text.bytes.skip(0, digits)
  rest = text[count_end..]
  if count_end > 0 and rest.bytes is [')', ..] | ['.'] | ['.', ' ' | '\t', ..] {
    return text[..count_end + 1]
  }

  match text.bytes {
    ['a'..='h', ')', ..] => text[..2]
    ['(', 'a'..='h', ')'] => text
    // With more after it, this is only a label if it can't be the unknown in brackets.
    ['(', 'a'..='h', ')', ..] if not may_follow_unknown(text[3..], text[1]) => text[..3]
    else => none
  }
}

// A line has only one letter, and no number straight after a bracket.
fn may_follow_unknown(rest: Str, unknown: u8) -> Bool {
  rest.trim().bytes is not ['0'..='9' | '.', ..]
    and rest.bytes.all(byte => not byte.is_letter() or byte.lower_ascii() == unknown)
}

// Returns what follows the word and its count, as in "Step 2:".
fn after_counted(word: Str, text: Str) -> Str? {
  if not text.lower_ascii().starts_with(word) { return none }
  counted = text[word.size..]
  rest = counted[counted.bytes.skip(0, digits)..]
  if rest.size == counted.size { return none }

  // The 2 of "Problem 2x = 4" touches the mathematics and not the word, so it's no count.
  if word.ends_with(" ") and not ends_count(rest) { return counted }

  after_section = counted[counted.bytes.skip(0, digits_and_points)..]
  ends_in_point = counted[counted.size - after_section.size - 1] == '.'
  without_stop(if ends_section(after_section, ends_in_point) { after_section } else { rest })
}

fn ends_count(rest: Str) -> Bool {
  rest.bytes is [] | ['.' | ':' | ')' | ',', ..]
    or after_spaces(rest).size < rest.size
    or leading_number(rest) is not none
    or leading_link(rest) is not none
}

// Whether what follows "Q1.2" shows that all of that is the count. In "Q1.2x = 4" and
// "Q1.2 - x = 4", the 2 belongs to the mathematics.
fn ends_section(rest: Str, follows_point: Bool) -> Bool {
  next = after_spaces(rest)
  if next.size == rest.size { return ends_count(rest) }
  follows_point or leading_link(next) is not none or starts_with_term(next)
}

fn starts_with_term(text: Str) -> Bool {
  first = text.trim_prefix("-").trim_prefix("−").get(0) else return false
  first.is_letter() or first.is_digit() or first is '.' | '(' | '[' | '{'
}

// The point of "Q1 .5x = 2" belongs to the number, so only one that touches the count is dropped.
fn without_stop(rest: Str) -> Str {
  rest[(if rest.get(0) is some('.' | ':' | ')') { 1 } else { 0 })..].trim()
}

fn leading_link(text: Str) -> Str? {
  lower = text.lower_ascii()
  linking_words.first_where(word => lower.starts_with(word))
}

fn without_links(text: Str) -> Str {
  link = leading_link(text.trim()) else ""
  text.trim()[link.size..].trim().trim_suffix(".").trim_suffix(",")
}
