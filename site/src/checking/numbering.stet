// The numbering that a line may start with. It has a count, the name of a subquestion, or both. A
// name is one letter, or a Roman numeral up to x.
//
//   (2)                     count_in_brackets
//   2)  2.                  count_with_stop
//   b.                      letter_with_point
//   b)  (b)  (ii)           name_with_bracket
//   2b)  2(b)  (2) (ii)     count_and_name, where the count may be left out
import ../reading/signs { has_relation }
import ../reading/tokens { minuses }
import ./lead_ins { lead_in_of }
import ./mathematics {
  is_fair_cut, is_fair_numbering, is_lead_in_at, is_mathematics, last_of, lead_in_is_in_the_whole,
  number_adds_no_mathematics, relation_is_in_the_whole, starts_with_numbering,
}
import ./notes { take_notes }
import ./parts { parts_of }

const digits = ascii_set("0123456789")
const letters = ascii_set_where(byte => byte.is_letter())
const spaces = ascii_set(" \t")

// Returns the numbering that a line starts with. The longest form is tried first.
pub fn numbering_of(text: Str) -> Str? {
  claim if result is some(number) {
    number.size <= text.size and is_fair_numbering(text, text.bytes[number.size..])
  }

  count_and_name(text)
    else count_in_brackets(text)
    else count_with_stop(text)
    else letter_with_point(text)
}

// Whether it starts with numbering that has no count, as the end of "Q1b) x = 4" does.
pub fn starts_with_subquestion(text: Str) -> Bool {
  letter_with_point(text) is not none or name_with_bracket(text) is not none
}

// Whether it's a name such as "a" or "ii:", in none of the forms above.
pub fn is_bare_name(text: Str) -> Bool {
  is_name(text.trim_suffix(".").trim_suffix(":")) and letter_with_point(text) is none
}

// Returns the "(2)" that a line starts with, unless it's mathematics, as in "(2) - 1 = x".
fn count_in_brackets(text: Str) -> Str? {
  claim if result is some(number) {
    number.size <= text.size and is_fair_numbering(text, text.bytes[number.size..])
  }

  if text.bytes is not ['(', '0'..='9', ..] { return none }
  close = text.bytes.skip(1, digits)
  if text.bytes[close..] is not [')'] | [')', ' ' | '\t', ..] { return none }
  next = text[text.bytes.skip(close + 1, spaces)..]
  if next.is_empty() or opens_question(next) { text[..close + 1] } else { none }
}

fn opens_question(text: Str) -> Bool {
  text.bytes is ['0'..='9' | 'a'..='z' | 'A'..='Z' | '(' | '[' | '{', ..]
    or minuses.any(
      minus => text.starts_with(minus) and text.get(minus.size) is not some(' ' | '\t')
    )
}

// Returns the "2)" or "2." that a line starts with.
fn count_with_stop(text: Str) -> Str? {
  claim if result is some(number) {
    number.size <= text.size and is_fair_cut(text, text.bytes[number.size..])
  }

  count_end = text.bytes.skip(0, digits)
  has_stop = text.bytes[count_end..] is [')', ..] | ['.'] | ['.', ' ' | '\t', ..]
  if count_end > 0 and has_stop { text[..count_end + 1] } else { none }
}

// Returns the "b." that a line starts with.
fn letter_with_point(text: Str) -> Str? {
  claim if result is some(number) {
    number.size <= text.size and is_fair_cut(text, text.bytes[number.size..])
  }

  if text.bytes is ['a'..='h', '.'] | ['a'..='h', '.', ' ' | '\t', ..] { text[..2] } else { none }
}

// Returns the bracketed name that a line starts with, along with any count in front of it.
fn count_and_name(text: Str) -> Str? {
  claim if result is some(number) {
    number.size <= text.size and is_fair_numbering(text, text.bytes[number.size..])
  }

  from = name_start(text)
  end = from + (try name_with_bracket(text[from..])).size
  prove every size in text.size - from..=text.size {
    if text[from] == '(' { not is_mathematics(last_of(text, size)) }
  } by {
    if text[from] == '(' {
      number_adds_no_mathematics(last_of(text, size), size - (text.size - from))
    }
  }

  // The likes of "2b)" may be mathematics that has lost a bracket, so they need a space after them.
  touches_count = from > 0 and text[from - 1].is_digit() and text[from] != '('
  if touches_count and text.get(end) is not none | some(' ' | '\t') { none } else { text[..end] }
}

// Where a subquestion's name would start, past any count and the spaces after that.
fn name_start(text: Str) -> Int {
  claim 0 <= result <= text.size
  claim every at in 1..result { text[at].is_digit() or text[at] is '.' | ')' | ' ' | '\t' }
  claim result == 0 or text[0].is_digit() or starts_with_numbering(text)

  if count_in_brackets(text) is some(number) { return text.bytes.skip(number.size, spaces) }
  count_end = text.bytes.skip(0, digits)
  if count_end == 0 { return 0 }
  has_stop = text.get(count_end) is some('.' | ')')
  text.bytes.skip(if has_stop { count_end + 1 } else { count_end }, spaces)
}

// Returns the "b)", "(b)" or "(ii)" that the text starts with.
fn name_with_bracket(text: Str) -> Str? {
  claim if result is some(name) {
    2 <= name.size <= text.size
      and text[name.size - 1] == ')'
      and (every at in 1..name.size - 1 { text[at].is_letter() })
      and (text[0].is_letter() or (text[0] == '(' and not is_mathematics(text)))
  }

  from = if text.starts_with("(") { 1 } else { 0 }
  close = text.bytes.skip(from, letters)
  if text.get(close) != ')' or not is_name(text[from..close]) { return none }

  // With more after it, "(b)" is only a label if it can't be the unknown in brackets.
  if text.bytes is ['(', _, ')', _, ..] and may_start_with_unknown(text) { return none }
  text[..close + 1]
}

fn is_name(name: Str) -> Bool {
  name.bytes is ['a'..='z' | 'A'..='Z']
    or name.lower_ascii() is "ii" | "iii" | "iv" | "vi" | "vii" | "viii" | "ix"
}

// Apart from its notes, a step has only one letter, and no number or lead-in straight after a
// bracket.
fn may_start_with_unknown(text: Str) -> Bool {
  proved require text.bytes is ['(', 'a'..='z' | 'A'..='Z', ')', ..]
  claim if is_mathematics(text) { result }

  if text[3..].trim_start().bytes is ['0'..='9' | '.', ..] { return false }
  step = first_step(text)
  next = step[3..].trim_start()
  proof lead_in_is_in_the_whole(text, step.size - next.size, step.size)
  not starts_with_arrow(next)
    and step.bytes.all(byte => not byte.is_letter() or byte.lower_ascii() == text[1].lower_ascii())
}

// Whether it starts with a lead-in that's no word. The "=>" of "=> 3" is the step's only relation.
fn starts_with_arrow(text: Str) -> Bool {
  claim if result { is_lead_in_at(text, 0) }

  lead_in = lead_in_of(text) else return false
  if text[0].is_letter() or not has_relation(text[lead_in.size..]) { return false }
  proof relation_is_in_the_whole(text, lead_in.size)
  true
}

// The line up to the end of its first step.
fn first_step(line: Str) -> Str {
  claim line.starts_with(result)

  part = parts_of(line)[0].text
  line[..part.size - take_notes(part).after.size]
}
