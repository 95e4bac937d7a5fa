// Takes the heading, numbering and lead-ins off a pasted line.
import ../algebra/expression { Span }
import ../reading/tokens { dashes, minuses }
import ../reading/trouble { Unreadable }
import ./lead_ins { lead_in_of, unindented, without_lead_in }
import ./mathematics {
  ends_in_mathematics, has_no_sign, is_fair_cut, last_of, only_numbering_is_lost,
  starts_with_numbering, without_ending,
}
import ./numbering { is_bare_name, numbering_of, starts_with_subquestion }

const digits = ascii_set("0123456789")
const digits_and_points = ascii_set("0123456789.")
const plus_or_minus: List<Str> = minuses + ["+"]
const heading_words: List<Str> = ["question ", "problem ", "exercise ", "q"]

// A label is either a number, such as "2)", or the likes of "Step 2:". The text is what's left.
// A lead-in word that came off its front may yet be the start of a note, as in "Solve for x".
pub data Labeled { has_heading: Bool, has_label: Bool, number: Str?, lead_in_word: Str, text: Str }

// The line has to be plainly spaced.
pub fn take_labels(line: Str) -> Labeled {
  // Nothing is changed or taken out of the middle, and only a point or a comma comes off the end.
  claim any from in 0..=line.trim().size { result.text == without_ending(line.trim()[from..]) }

  claim result.text.is_empty() or any from in 0..=line.trim().size {
    result.lead_in_word.bytes + result.text.bytes == without_ending(line.trim()[from..])
  }

  // Whatever is taken off the front, it's no part of the mathematics. The exception is the "(2)" of
  // "(2) x = 4", where no more than a heading comes before it.
  claim every size in 1..=line.trim().size {
    if ends_in_mathematics(line.trim(), size) {
      result.text.ends_with(without_ending(last_of(line.trim(), size)))
        or (starts_with_numbering(last_of(line.trim(), size))
          and (size == line.trim().size or result.has_heading))
    }
  }

  heading = after_heading(line.trim())
  unheaded = heading else line.trim()
  number = numbering_of(unheaded)
  unlabeled = number.map(typed => unheaded[typed.size..]) else after_counted("step ", unheaded)
  bare = unlabeled else unheaded
  rest = without_lead_in(bare)
  proof only_numbering_is_lost(line.trim(), unheaded, bare, rest)
  text = rest.trim_suffix(".").trim_suffix(",")
  prove text == without_ending(line.trim()[line.trim().size - rest.size..])
  lead_in = bare[..bare.size - rest.size].trim_start()
  lead_in_word = if lead_in.bytes is ['a'..='z' | 'A'..='Z', ..] { lead_in } else { "" }
  spec worded = line.trim()[line.trim().size - rest.size - lead_in_word.size..]
  prove worded == lead_in_word.bytes + rest.bytes
  Labeled {
    has_heading: heading is not none,
    has_label: unlabeled is not none,
    number,
    lead_in_word,
    text,
  }
}

// Returns what follows a heading such as "Q2." or "---".
fn after_heading(text: Str) -> Str? {
  claim if result is some(rest) { is_fair_cut(text, rest) }

  if text.size >= 3 and text.bytes.all(byte => byte == '-') { return "" }
  if heading_words.any(word => is_subquestion_heading(word, text)) { return "" }
  heading_words.filter_map(word => after_counted(word, text)).first()
}

// Whether the whole line is the likes of "Question 1a". The "a." of "Q1a." is numbering already.
fn is_subquestion_heading(word: Str, text: Str) -> Bool {
  proved require word is "question " | "problem " | "exercise " | "q"
  claim if result { has_no_sign(text, 0, text.size) }

  if not text.lower_ascii().starts_with(word) { return false }
  if text.get(word.size) is not some('0'..='9') { return false }
  is_bare_name(text[text.bytes.skip(word.size, digits_and_points)..])
}

// Returns what follows the word and its count, as in "Step 2:". If it's unclear where they end,
// they stay on, so that the line can't be read.
fn after_counted(word: Str, text: Str) -> Str? {
  proved require word is "question " | "problem " | "exercise " | "step " | "q"
  claim if result is some(rest) { is_fair_cut(text, rest) }

  if not text.lower_ascii().starts_with(word) { return none }
  counted = text[word.size..]
  if counted.bytes is not ['0'..='9', ..] { return none }
  if is_unclear(word, counted) { text } else { without_count(word, text) }
}

fn without_count(word: Str, text: Str) -> Str {
  proved require word is "question " | "problem " | "exercise " | "step " | "q"
  proved require text.lower_ascii().starts_with(word) and text.get(word.size) is some('0'..='9')
  claim is_fair_cut(text, result)

  counted = text[word.size..]
  rest = counted[counted.bytes.skip(0, digits)..]

  // The 2 of "Problem 2x = 4" touches the mathematics and not the word, so it's no count.
  if word.ends_with(" ") and not ends_count(rest) { return counted }

  after_section = counted[counted.bytes.skip(0, digits_and_points)..]
  ends_in_point = counted[counted.size - after_section.size - 1] == '.'
  uncounted =
    without_stop(if ends_section(after_section, ends_in_point) { after_section } else { rest })
  prove is_fair_cut(text, uncounted)
  unindented(uncounted)
}

// The dash of "Step 1 - 2x = 4" may be a minus, and the "1." of "Problem 1.5x = 3" may be a count.
fn is_unclear(word: Str, counted: Str) -> Bool {
  count_end = counted.bytes.skip(0, digits_and_points)
  (count, rest) = (counted[..count_end], counted[count_end..])
  next = rest.trim_start()
  if count.ends_with(".") or lead_in_of(next) is not none { return false }

  dashes.any(dash => rest.starts_with(dash))
    or plus_or_minus.any(sign => next.strip_prefix(sign)?.get(0) is some(' ' | '\t'))
    or (word.ends_with(" ") and count.has('.') and not ends_section(rest, false))
}

// Says why a line that was left with its label can't be read, which the reader doesn't know.
pub fn unclear_label(text: Str) -> Unreadable? {
  word = try (heading_words + ["step "]).first_where(it => after_counted(it, text) == text)
  span = Span { from: 0, to: text.bytes.skip(word.size, digits_and_points) }
  Unreadable { trouble: :unclear_label, span }
}

// Whether what follows a count's last digit shows that it isn't mathematics.
fn ends_count(rest: Str) -> Bool {
  rest.bytes is [] | ['.' | ':' | ')' | ',', ..]
    or rest.trim_start().size < rest.size
    or starts_with_subquestion(rest)
    or lead_in_of(rest) is not none
}

// Whether what follows "Q1.2" shows that all of that is the count. In "Q1.2x = 4" and
// "Q1.2 = x", the 2 belongs to the mathematics.
fn ends_section(rest: Str, follows_point: Bool) -> Bool {
  next = rest.trim_start()
  if next.size == rest.size { return ends_count(rest) }
  follows_point or lead_in_of(next) is not none or starts_with_term(next)
}

fn starts_with_term(text: Str) -> Bool {
  first = text.trim_prefix("-").trim_prefix("−").get(0) else return false
  first.is_letter() or first.is_digit() or first is '.' | '(' | '[' | '{'
}

// The point of "Q1 .5x = 2" belongs to the number, so only one that touches the count is dropped.
fn without_stop(rest: Str) -> Str {
  rest[(if rest.get(0) is some('.' | ':' | ')') { 1 } else { 0 })..]
}
