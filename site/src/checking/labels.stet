// Takes the heading, numbering and lead-ins off a pasted line.
import ../algebra/expression { Span }
import ../reading/signs { has_relation }
import ../reading/trouble { Unreadable }
import ./lead_ins { lead_in_of, unindented, without_lead_in }
import ./mathematics {
  ends_in_mathematics, has_no_sign, is_fair_cut, is_fair_numbering, is_lead_in_at, is_mathematics,
  last_of, lead_in_is_in_the_whole, number_adds_no_mathematics, only_numbering_is_lost,
  relation_is_in_the_whole, starts_with_numbering, without_ending,
}
import ./notes { take_notes }
import ./parts { parts_of }

const digits = ascii_set("0123456789")
const digits_and_points = ascii_set("0123456789.")
const letters = ascii_set_where(byte => byte.is_letter())
const spaces = ascii_set(" \t")
const dashes: List<Str> = ["-", "–", "—"]
const minuses: List<Str> = dashes + ["−"]
const plus_or_minus: List<Str> = minuses + ["+"]
const heading_words: List<Str> = ["question ", "problem ", "exercise ", "q"]

// A label is either a number, such as "2)", or the likes of "Step 2:". The text is what's left.
// A lead-in word that came off its front may yet be the start of a note, as in "Solve for x".
pub data LineParts {
  has_heading: Bool,
  has_label: Bool,
  number: Str?,
  lead_in_word: Str,
  text: Str,
}

// The line has to be plainly spaced.
pub fn take_apart(line: Str) -> LineParts {
  // Nothing is changed or taken out of the middle, and only a point or a comma comes off the end.
  claim any from in 0..=line.trim().size { result.text == without_ending(line.trim()[from..]) }

  claim result.text.is_empty() or any from in 0..=line.trim().size {
    result.lead_in_word.bytes + result.text.bytes == without_ending(line.trim()[from..])
  }

  // Whatever is taken off the front, it's no part of the mathematics. The exception is the "(2)" of
  // "(2) x = 4", where no more than a heading comes before it.
  claim every size in 1..=line.trim().size {
    if ends_in_mathematics(line.trim(), size) {
      result.text.ends_with(without_ending(last_of(line.trim(), size)))
        or (starts_with_numbering(last_of(line.trim(), size))
          and (size == line.trim().size or result.has_heading))
    }
  }

  heading = after_heading(line.trim())
  unheaded = heading else line.trim()
  number = numbered_part(unheaded) else bracketed_number(unheaded) else leading_number(unheaded)
  unlabeled = number.map(typed => unheaded[typed.size..]) else after_counted("step ", unheaded)
  bare = unlabeled else unheaded
  rest = without_lead_in(bare)
  proof only_numbering_is_lost(line.trim(), unheaded, bare, rest)
  text = rest.trim_suffix(".").trim_suffix(",")
  prove text == without_ending(line.trim()[line.trim().size - rest.size..])
  lead_in = bare[..bare.size - rest.size].trim_start()
  lead_in_word = if lead_in.bytes is ['a'..='z' | 'A'..='Z', ..] { lead_in } else { "" }
  spec worded = line.trim()[line.trim().size - rest.size - lead_in_word.size..]
  prove worded == lead_in_word.bytes + rest.bytes
  LineParts {
    has_heading: heading is not none,
    has_label: unlabeled is not none,
    number,
    lead_in_word,
    text,
  }
}

// Returns what follows a heading such as "Q2." or "---".
fn after_heading(text: Str) -> Str? {
  claim if result is some(rest) { is_fair_cut(text, rest) }

  if text.size >= 3 and text.bytes.all(byte => byte == '-') { return "" }
  if heading_words.any(word => heads_part(word, text)) { return "" }
  heading_words.filter_map(word => after_counted(word, text)).first()
}

// Whether the whole line is the likes of "Question 1a". The "a." of "Q1a." is numbering already.
fn heads_part(word: Str, text: Str) -> Bool {
  proved require word is "question " | "problem " | "exercise " | "q"
  claim if result { has_no_sign(text, 0, text.size) }

  if not text.lower_ascii().starts_with(word) { return false }
  if text.get(word.size) is not some('0'..='9') { return false }
  part = text[text.bytes.skip(word.size, digits_and_points)..]
  names_part(part.trim_suffix(".").trim_suffix(":")) and leading_number(part) is none
}

// Returns the "(2)" that a line starts with, unless it's mathematics, as in "(2) - 1 = x".
fn bracketed_number(text: Str) -> Str? {
  claim if result is some(number) {
    number.size <= text.size and is_fair_numbering(text, text.bytes[number.size..])
  }

  if text.bytes is not ['(', '0'..='9', ..] { return none }
  close = text.bytes.skip(1, digits)
  if text.bytes[close..] is not [')'] | [')', ' ' | '\t', ..] { return none }
  next = text[text.bytes.skip(close + 1, spaces)..]
  if next.is_empty() or opens_question(next) { text[..close + 1] } else { none }
}

fn opens_question(text: Str) -> Bool {
  text.bytes is ['0'..='9' | 'a'..='z' | 'A'..='Z' | '(' | '[' | '{', ..]
    or minuses.any(
      minus => text.starts_with(minus) and text.get(minus.size) is not some(' ' | '\t')
    )
}

// Returns the "2)", "2." or "b." that a line starts with.
fn leading_number(text: Str) -> Str? {
  claim if result is some(number) {
    number.size <= text.size and is_fair_cut(text, text.bytes[number.size..])
  }

  count_end = text.bytes.skip(0, digits)
  rest = text[count_end..]
  if count_end > 0 and rest.bytes is [')', ..] | ['.'] | ['.', ' ' | '\t', ..] {
    return text[..count_end + 1]
  }

  if text.bytes is ['a'..='h', '.'] | ['a'..='h', '.', ' ' | '\t', ..] { text[..2] } else { none }
}

// Returns the "b)", "(ii)", "2b)" or "2. (b)" that a line starts with.
fn numbered_part(text: Str) -> Str? {
  claim if result is some(number) {
    number.size <= text.size and is_fair_numbering(text, text.bytes[number.size..])
  }

  from = part_start(text)
  end = from + (try leading_part(text[from..])).size
  prove every size in text.size - from..=text.size {
    if text[from] == '(' { not is_mathematics(last_of(text, size)) }
  } by {
    if text[from] == '(' {
      number_adds_no_mathematics(last_of(text, size), size - (text.size - from))
    }
  }

  // The likes of "2b)" may be mathematics that has lost a bracket, so they need a space after them.
  touches_count = from > 0 and text[from - 1].is_digit() and text[from] != '('
  if touches_count and text.get(end) is not none | some(' ' | '\t') { none } else { text[..end] }
}

// Where a question's part would start, past any number and the spaces after that.
fn part_start(text: Str) -> Int {
  claim 0 <= result <= text.size
  claim every at in 1..result { text[at].is_digit() or text[at] is '.' | ')' | ' ' | '\t' }
  claim result == 0 or text[0].is_digit() or starts_with_numbering(text)

  if bracketed_number(text) is some(number) { return text.bytes.skip(number.size, spaces) }
  count_end = text.bytes.skip(0, digits)
  if count_end == 0 { return 0 }
  has_stop = text.get(count_end) is some('.' | ')')
  text.bytes.skip(if has_stop { count_end + 1 } else { count_end }, spaces)
}

// Returns the "b)" or "(b)" that the text starts with, which may have any letter or Roman numeral.
fn leading_part(text: Str) -> Str? {
  claim if result is some(part) {
    2 <= part.size <= text.size
      and text[part.size - 1] == ')'
      and (every at in 1..part.size - 1 { text[at].is_letter() })
      and (text[0].is_letter() or (text[0] == '(' and not is_mathematics(text)))
  }

  from = if text.starts_with("(") { 1 } else { 0 }
  close = text.bytes.skip(from, letters)
  if text.get(close) != ')' or not names_part(text[from..close]) { return none }

  // With more after it, "(b)" is only a label if it can't be the unknown in brackets.
  if text.bytes is ['(', _, ')', _, ..] and may_start_with_unknown(text) { return none }
  text[..close + 1]
}

fn names_part(name: Str) -> Bool {
  name.bytes is ['a'..='z' | 'A'..='Z']
    or name.lower_ascii() is "ii" | "iii" | "iv" | "vi" | "vii" | "viii" | "ix"
}

// Apart from its notes, a step has only one letter, and no number or lead-in straight after a
// bracket.
fn may_start_with_unknown(text: Str) -> Bool {
  proved require text.bytes is ['(', 'a'..='z' | 'A'..='Z', ')', ..]
  claim if is_mathematics(text) { result }

  if text[3..].trim_start().bytes is ['0'..='9' | '.', ..] { return false }
  step = first_step(text)
  next = step[3..].trim_start()
  proof lead_in_is_in_the_whole(text, step.size - next.size, step.size)
  not starts_with_arrow(next)
    and step.bytes.all(byte => not byte.is_letter() or byte.lower_ascii() == text[1].lower_ascii())
}

// Whether it starts with a lead-in that's no word. The "=>" of "=> 3" is the step's only relation.
fn starts_with_arrow(text: Str) -> Bool {
  claim if result { is_lead_in_at(text, 0) }

  lead_in = lead_in_of(text) else return false
  if text[0].is_letter() or not has_relation(text[lead_in.size..]) { return false }
  proof relation_is_in_the_whole(text, lead_in.size)
  true
}

// The line up to the end of its first step.
fn first_step(line: Str) -> Str {
  claim line.starts_with(result)

  part = parts_of(line)[0].text
  line[..part.size - take_notes(part).after.size]
}

// Returns what follows the word and its count, as in "Step 2:". If it's unclear where they end,
// they stay on, so that the line can't be read.
fn after_counted(word: Str, text: Str) -> Str? {
  proved require word is "question " | "problem " | "exercise " | "step " | "q"
  claim if result is some(rest) { is_fair_cut(text, rest) }

  if not text.lower_ascii().starts_with(word) { return none }
  counted = text[word.size..]
  if counted.bytes is not ['0'..='9', ..] { return none }
  if is_unclear(word, counted) { text } else { without_count(word, text) }
}

fn without_count(word: Str, text: Str) -> Str {
  proved require word is "question " | "problem " | "exercise " | "step " | "q"
  proved require text.lower_ascii().starts_with(word) and text.get(word.size) is some('0'..='9')
  claim is_fair_cut(text, result)

  counted = text[word.size..]
  rest = counted[counted.bytes.skip(0, digits)..]

  // The 2 of "Problem 2x = 4" touches the mathematics and not the word, so it's no count.
  if word.ends_with(" ") and not ends_count(rest) { return counted }

  after_section = counted[counted.bytes.skip(0, digits_and_points)..]
  ends_in_point = counted[counted.size - after_section.size - 1] == '.'
  uncounted =
    without_stop(if ends_section(after_section, ends_in_point) { after_section } else { rest })
  prove is_fair_cut(text, uncounted)
  unindented(uncounted)
}

// The dash of "Step 1 - 2x = 4" may be a minus, and the "1." of "Problem 1.5x = 3" may be a count.
fn is_unclear(word: Str, counted: Str) -> Bool {
  count_end = counted.bytes.skip(0, digits_and_points)
  (count, rest) = (counted[..count_end], counted[count_end..])
  next = rest.trim_start()
  if count.ends_with(".") or lead_in_of(next) is not none { return false }

  dashes.any(dash => rest.starts_with(dash))
    or plus_or_minus.any(sign => next.strip_prefix(sign)?.get(0) is some(' ' | '\t'))
    or (word.ends_with(" ") and count.has('.') and not ends_section(rest, false))
}

// Says why a line that was left with its label can't be read, which the reader doesn't know.
pub fn unclear_label(text: Str) -> Unreadable? {
  word = try (heading_words + ["step "]).first_where(it => after_counted(it, text) == text)
  span = Span { from: 0, to: text.bytes.skip(word.size, digits_and_points) }
  Unreadable { trouble: :unclear_label, span }
}

fn ends_count(rest: Str) -> Bool {
  rest.bytes is [] | ['.' | ':' | ')' | ',', ..]
    or rest.trim_start().size < rest.size
    or leading_number(rest) is not none
    or leading_part(rest) is not none
    or lead_in_of(rest) is not none
}

// Whether what follows "Q1.2" shows that all of that is the count. In "Q1.2x = 4" and
// "Q1.2 = x", the 2 belongs to the mathematics.
fn ends_section(rest: Str, follows_point: Bool) -> Bool {
  next = rest.trim_start()
  if next.size == rest.size { return ends_count(rest) }
  follows_point or lead_in_of(next) is not none or starts_with_term(next)
}

fn starts_with_term(text: Str) -> Bool {
  first = text.trim_prefix("-").trim_prefix("−").get(0) else return false
  first.is_letter() or first.is_digit() or first is '.' | '(' | '[' | '{'
}

// The point of "Q1 .5x = 2" belongs to the number, so only one that touches the count is dropped.
fn without_stop(rest: Str) -> Str {
  rest[(if rest.get(0) is some('.' | ':' | ')') { 1 } else { 0 })..]
}
