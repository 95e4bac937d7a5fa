// Tells a student's notes from the step that they're written around.
import unicode
import ../reading/reader { answer_in_words }
import ../reading/tokens { has_relation }
import ./labels { leading_link, without_link }
import ./substituting { after_check_word, is_check_word }

const letters_and_spaces = ascii_set_where(byte => byte is 'a'..='z' | 'A'..='Z' | ' ' | '\t')
const signs: List<Char> = "=<>≤≥⩽⩾≠≈≦≧≮≯≰≱＝＜＞".char_list()
const clause_ends = ascii_set(",:()")

// The first four fields are the line, in order. The notes are what's shown of `before` and `after`.
pub data Noted {
  before: Str = "",
  link: Str = "",
  text: Str = "",
  after: Str = "",
  notes: List<Str> = [],
}

pub fn take_notes(line: Str) -> Noted {
  has_step = step_start(line) is not none
  if not has_step and is_lone_note(line) { return Noted { before: line, notes: [line] } }

  before = line[..if has_step { note_size(line) } else { 0 }]
  bare = without_link(line[before.size..])
  link = line[before.size..line.size - bare.size]
  var text = bare, notes = List<Str>()
  if has_step or not mentions_answer(line) {
    while last_note(text.trim_end()) is some((front, note)) {
      notes.insert(0, note)
      text = without_stops(front)
    }
  }

  if not before.is_empty() { notes.insert(0, before[..before.size - 2]) }
  Noted { before, link, text, after: bare[text.size..], notes }
}

// Where the line's equation, inequality or answer in words starts, past any note and link.
pub fn step_start(line: Str) -> Int? {
  step = without_link(line[note_size(line)..])
  if answer_size(step) is none and first_sign(step) is none { return none }
  line.size - step.size
}

// Words about an answer may be a wrong conclusion. "Check" is no note, and nor is "so 2x + 4".
fn is_lone_note(line: Str) -> Bool {
  bare = without_link(line)
  is_note(line) and not mentions_answer(line) and after_check_word(bare) is none and has_word(bare)
}

fn mentions_answer(line: Str) -> Bool {
  lower = line.lower_ascii()
  lower.contains("answer") or lower.contains("solution")
}

fn is_note(text: Str) -> Bool { starts_with_word(text) and has_no_step(text) }

fn has_no_step(text: Str) -> Bool {
  not has_relation(text)
    and first_sign(text) is none
    and text.split_in(clause_ends).all(clause => words_size(without_link(clause)) is none)
}

// The size of the note that the line starts with, with its colon or comma and the space after that.
fn note_size(line: Str) -> Int {
  if not starts_with_word(line) { return 0 }
  var size = 0, from = 0
  for at in 0..line.size - 1 {
    if line.bytes[at..] is not [',' | ':', ' ' | '\t', ..] { continue }
    clause = line[from..at + 1].trim_start()
    if not has_no_step(clause) { break }
    from = at + 1

    // "Check:" and "Answer:" have meanings of their own.
    if not is_check_word(clause.trim_suffix(",")) and leading_link(clause)?.size != clause.size {
      size = at + 2
    }
  }

  size
}

// Splits a final tick, or a note in brackets, from what comes before it.
fn last_note(text: Str) -> (Str, Str)? {
  if text.strip_suffix("✓") is some(front) { return (front, "✓") }
  open = try last_bracket(text)
  note = text[open + 1..text.size - 1]
  if open > 0 and text[open - 1].is_space() and is_note(note) { (text[..open], note) } else { none }
}

// Finds the round bracket that the last character closes.
fn last_bracket(text: Str) -> Int? {
  if not text.ends_with(")") { return none }
  var depth = 0
  for at in reverse 0..text.size {
    if text[at] == ')' { depth += 1 }
    if text[at] == '(' { depth -= 1 }
    if depth == 0 { return at }
  }

  none
}

// Takes off a final point or comma, as at the end of a line.
pub fn without_stops(text: Str) -> Str { text.trim_end().trim_suffix(".").trim_suffix(",") }

// The size of the answer in words that the text starts with, which may be in brackets.
pub fn answer_size(text: Str) -> Int? {
  if not text.starts_with("(") { return words_size(text) }
  inside = text[1..try text.find(')')]
  if answer_in_words(without_link(inside[note_size(inside)..])) is none {
    none
  } else {
    inside.size + 2
  }
}

// What's in the brackets of an answer such as "(so no solution)".
pub fn unbracketed(text: Str) -> Str? {
  if text.starts_with("(") and answer_size(text) == text.size {
    text[1..text.size - 1]
  } else {
    none
  }
}

// An answer in words is followed by no other word but "so".
fn words_size(text: Str) -> Int? {
  run = text[..text.bytes.skip(0, letters_and_spaces)]
  words = run[..run.lower_ascii().find_bytes(" so ") else run.size].trim_end()
  if answer_in_words(words) is none { none } else { words.size }
}

// This takes in signs that can't be read, such as ≠, so that they aren't passed over either.
pub fn first_sign(text: Str) -> Int? {
  var at = 0
  for char in text.chars {
    if signs.has(char) { return at }
    at += char.utf8_size()
  }

  none
}

fn starts_with_word(text: Str) -> Bool {
  text.first_chars(2).char_list() is [first, second]
    and unicode.is_letter(first)
    and unicode.is_letter(second)
}

fn has_word(text: Str) -> Bool {
  var rest = text
  while not starts_with_word(rest) {
    if rest.next_char() is none { return false }
  }

  true
}
