// Tells a student's notes from the step that they're written around.
import unicode
import ../reading/reader { answer_in_words }
import ../reading/signs { bars_note_at }
import ./check_word { after_check_word, is_check_word }
import ./lead_ins { lead_in_of, without_lead_in }
import ./mathematics {
  are_stops, has_no_sign, is_fair_cut, is_first_note, is_last_note_at, is_places_at, is_word_at,
  opens_note,
}

const letters_and_spaces = ascii_set_where(byte => byte is 'a'..='z' | 'A'..='Z' | ' ' | '\t')

const digits = ascii_set("0123456789")
const clause_ends = ascii_set(",:()")

// The first four fields are the line, in order. The notes are what's shown of `before` and `after`.
pub data Noted {
  before: Str = "",
  lead_in: Str = "",
  text: Str = "",
  after: Str = "",
  notes: List<Str> = [],
}

pub fn take_notes(line: Str) -> Noted {
  spec start = result.before.size
  spec end = line.size - result.after.size

  // Nothing is lost, repeated or moved.
  claim result.before.bytes + result.lead_in.bytes + result.text.bytes + result.after.bytes == line

  // No equation or inequality is passed over as part of a note.
  claim has_no_sign(line, 0, start) and has_no_sign(line, end, line.size)

  // Nor is a part of one, since all that comes off is a lead-in, or is set off as a note.
  claim start == 0 or is_first_note(line, start) or (start == line.size and is_word_at(line, 0))
  claim end == line.size or is_last_note_at(line.bytes[start..], end - start)
  claim is_fair_cut(line.bytes[start..end], result.text)

  has_step = step_start(line) is not none
  if not has_step and is_lone_note(line) { return Noted { before: line, notes: [line] } }

  before = line[..if has_step { note_size(line) } else { 0 }]
  rest = line[before.size..]
  notes: List<Str> = if before.is_empty() { [] } else { [before[..before.size - 2]] }
  (middle, last_notes) = if has_step or not mentions_answer(line) {
    take_last_notes(rest)
  } else {
    (rest, [])
  }

  text = without_lead_in(middle)
  lead_in = middle[..middle.size - text.size]
  Noted { before, lead_in, text, after: rest[middle.size..], notes: notes + last_notes }
}

fn take_last_notes(line: Str) -> (Str, List<Str>) {
  claim line.starts_with(result.0) and has_no_sign(line, result.0.size, line.size)
  claim result.0.size == line.size or is_last_note_at(line, result.0.size)

  var text = line, notes = List<Str>()
  while last_note(text.trim_end()) is some((front, note)) {
    invariant line.starts_with(text) and has_no_sign(line, text.size, line.size)
    invariant text.size == line.size or is_last_note_at(line, text.size)

    notes.push(note)
    text = without_stops(front)
  }

  (text, notes.reversed())
}

// Where the line's equation, inequality or answer in words starts, past any note and lead-in.
pub fn step_start(line: Str) -> Int? {
  claim if result is some(start) { 0 <= start <= line.size }

  step = without_lead_in(line[note_size(line)..])
  if answer_size(step) is none and first_sign(step) is none { return none }
  line.size - step.size
}

// Words about an answer may be a wrong conclusion. "Check" is no note, and nor is "so 2x + 4".
fn is_lone_note(line: Str) -> Bool {
  bare = without_lead_in(line)
  is_note(line) and not mentions_answer(line) and after_check_word(bare) is none and has_word(bare)
}

fn mentions_answer(line: Str) -> Bool {
  lower = line.lower_ascii()
  lower.contains("answer") or lower.contains("solution")
}

fn is_note(text: Str) -> Bool {
  claim if result { is_word_at(text, 0) and has_no_sign(text, 0, text.size) }

  starts_with_word(text) and first_sign(text) is none and not has_answer(text)
}

fn has_answer(text: Str) -> Bool {
  text.split_in(clause_ends).any(clause => words_size(without_lead_in(clause)) is not none)
}

// The size of the note that the line starts with, with its colon or comma and the space after that.
fn note_size(line: Str) -> Int {
  claim result == 0 or (is_first_note(line, result) and has_no_sign(line, 0, result))

  if not starts_with_word(line) { return 0 }
  end = first_sign(line) else line.size
  var size = 0, from = 0
  for at in 0..end - 1 {
    if line.bytes[at..] is not [',' | ':', ' ' | '\t', ..] { continue }
    clause = line[from..at + 1].trim_start()
    if has_answer(clause) { break }
    from = at + 1

    // "Check:" and "Answer:" have meanings of their own.
    if not is_check_word(clause.trim_suffix(",")) and lead_in_of(clause)?.size != clause.size {
      size = at + 2
    }
  }

  size
}

// Splits a final tick, or a note in brackets, from what comes before it.
fn last_note(text: Str) -> (Str, Str)? {
  claim if result is some((front, _)) {
    text.starts_with(front)
      and opens_note(text, front.size)
      and has_no_sign(text, front.size, text.size)
      and text.last() is some(')' | 0x93)
  }

  if text.strip_suffix("✓") is some(front) { return (front, "✓") }
  open = try last_bracket(text)
  note = text[open + 1..text.size - 1]
  is_set_off = open > 0 and text[open - 1].is_space()
  if is_set_off and (is_note(note) or counts_places(note)) { (text[..open], note) } else { none }
}

// Whether it's the likes of "2 d.p.".
fn counts_places(text: Str) -> Bool {
  claim if result { is_places_at(text, 0) and has_no_sign(text, 0, text.size) }

  counted = text.trim()
  count_end = counted.bytes.skip(0, digits)
  unit = counted[count_end..].trim_start()
  count_end > 0 and unit.lower_ascii() is "d.p." | "dp" | "decimal place" | "decimal places"
}

// Finds the round bracket that the last character closes.
fn last_bracket(text: Str) -> Int? {
  claim if result is some(open) {
    0 <= open < text.size - 1 and text[open] == '(' and text[text.size - 1] == ')'
  }

  if not text.ends_with(")") { return none }
  var depth = 0
  for at in reverse 0..text.size {
    invariant if at == text.size { depth == 0 } else { depth > 0 }

    if text[at] == ')' { depth += 1 }
    if text[at] == '(' { depth -= 1 }
    if depth == 0 { return at }
  }

  none
}

// Takes off a final point or comma, as at the end of a line.
pub fn without_stops(text: Str) -> Str {
  claim text.starts_with(result) and are_stops(text.bytes[result.size..])

  text.trim_end().trim_suffix(".").trim_suffix(",")
}

// The size of the answer in words that the text starts with, which may be in brackets.
pub fn answer_size(text: Str) -> Int? {
  claim if result is some(size) { size > 0 }
  claim if result is some(size) and text.starts_with("(") {
    size >= 2 and text.get(size - 1) == ')'
  }

  if not text.starts_with("(") { return words_size(text) }
  inside = text[1..try text.find(')')]
  if answer_in_words(without_lead_in(inside[note_size(inside)..])) is none {
    none
  } else {
    inside.size + 2
  }
}

// What's in the brackets of an answer such as "(so no solution)".
pub fn unbracketed(text: Str) -> Str? {
  claim if result is some(inside) { text == "(".bytes + inside.bytes + ")".bytes }

  if text.starts_with("(") and answer_size(text) == text.size {
    text[1..text.size - 1]
  } else {
    none
  }
}

// An answer in words is followed by no other word but "so".
fn words_size(text: Str) -> Int? {
  claim if result is some(size) { size > 0 }

  run = text[..text.bytes.skip(0, letters_and_spaces)]
  words = run[..run.lower_ascii().find_bytes(" so ") else run.size].trim_end()
  if answer_in_words(words) is none { none } else { words.size }
}

pub fn first_sign(text: Str) -> Int? {
  claim 0 <= (result else 0) <= text.size and has_no_sign(text, 0, result else text.size)

  for at, byte in text.bytes {
    if byte == '~' and ends_in_lone_letter(text[..at]) { return at }
    if bars_note_at(text, at) { return at }
  }

  none
}

// The ~ of "so x ~ 0.33" stands for ≈, but that of "it's ~5 minutes" is only a part of a note.
fn ends_in_lone_letter(text: Str) -> Bool {
  var rest = text.trim_end()
  if rest.next_back() is not some('a'..='z' | 'A'..='Z') { return false }
  before = rest.next_back() else return true
  not unicode.is_letter(before) and before is not '\'' | '’'
}

fn starts_with_word(text: Str) -> Bool {
  claim if result { is_word_at(text, 0) }

  text.size >= 2
    and text.bytes[..2].all(byte => byte.is_letter() or byte >= 128)
    and text.first_chars(2).char_list() is [first, second]
    and unicode.is_letter(first)
    and unicode.is_letter(second)
}

fn has_word(text: Str) -> Bool {
  var rest = text
  while not starts_with_word(rest) {
    if rest.next_char() is none { return false }
  }

  true
}
