// Cuts a line such as "3x = 12, so x = 4" into the steps that share it.
import ../algebra/expression { Span }
import ../reading/reader { find_approximately, is_continued, read_rounded }
import ./mathematics { are_stops }
import ./notes { answer_size, first_sign, step_start, take_notes, without_stops }

const arrows: List<Str> = ["=>", "->", "⇒", "→"]

// The text is followed by any final stops, the separator, and the spaces before the next part.
pub type Part { pub readonly text: Str, stops: Str = "", separator: Str = "", spaces: Str = "" }
  claim are_stops(@stops) and is_separator(@separator) and are_stops(@spaces)

pub spec fn Part.typed(self) -> [u8] {
  @text.bytes + @stops.bytes + @separator.bytes + @spaces.bytes
}

spec fn is_separator(text: [u8]) -> Bool {
  text is "" | "=>" | "->" | "⇒" | "→" | "so" | "So" | "sO" | "SO" | "," | ":"
}

pub fn parts_of(line: Str) -> List<Part> {
  // Nothing is lost, repeated or moved.
  claim result.size > 0 and result.flat_map(part => part.typed()) == line
  claim line.starts_with(result[0].text)

  var parts = List<Part>(), rest = line
  while first_separator(rest) is some(found) {
    invariant parts.flat_map(part => part.typed()) + rest.bytes == line
    invariant if parts.first() is some(first) { line.starts_with(first.text) } else { rest == line }

    (part, next) = cut_at(rest, found)
    parts.push(part)
    rest = next
  }

  parts + [Part { text: rest }]
}

// Writes "x = 1/3 ≈ 0.33" as "x = 1/3" and "x ≈ 0.33", each with the notes that are on its side.
// Any other part is left whole.
pub fn with_rounding_apart(part: Str) -> List<Text> {
  // Nothing is lost but spaces, and nothing is added but a letter and a space.
  claim result == [Text(part)]
    or (result is [exact, rounded] and is_rounding_apart(part, exact, rounded))

  (letter, cut) = find_rounding(part) else return [part]
  [part[..cut].trim_end(), "{letter} {part[cut..]}"]
}

spec fn is_rounding_apart(part: [u8], exact: [u8], rounded: [u8]) -> Bool {
  cut = part.size - (rounded.size - 2)
  exact.size <= cut <= part.size
    and exact == part[..exact.size]
    and (every at in exact.size..cut { part[at].is_space() })
    and rounded[0].is_letter()
    and rounded[1] == ' '
    and rounded[2..] == part[cut..]
}

// Finds the unknown of a step such as "x = 1/3 ≈ 0.33", and where in the part its ≈ is. The 0.33 of
// "x < 1/3 ≈ 0.33" or "2x = 1/3 ≈ 0.33" isn't said to be x.
fn find_rounding(part: Str) -> (Str, Int)? {
  claim if result is some((letter, cut)) {
    letter.size == 1 and letter[0].is_letter() and 0 <= cut <= part.size
  }

  if find_approximately(part) is none { return none }
  noted = take_notes(part)
  at = (try find_approximately(noted.text)).from
  if not noted.text[0].is_letter() { return none }
  (letter, middle) = (noted.text[..1], noted.text[1..at].trim_start())
  if not is_continued(middle) or first_sign(middle.replace("=", "")) is not none { return none }
  answer = read_rounded("{letter} {noted.text[at..]}", none) catch _ { none }
  if answer is none { none } else { (letter, noted.before.size + noted.lead_in.size + at) }
}

fn cut_at(line: Str, separator: Span) -> (Part, Str) {
  proved require is_separator_at(line, separator)
  claim result.0.typed() + result.1.bytes == line and line.starts_with(result.0.text)

  (left, right) = (line[..separator.from], line[separator.to..])
  (text, next) = (without_stops(left), right.trim_start())
  part = Part {
    text,
    stops: left[text.size..],
    separator: line[separator.from..separator.to],
    spaces: right[..right.size - next.size],
  }

  (part, next)
}

spec fn is_separator_at(line: [u8], span: Span) -> Bool {
  0 <= span.from <= span.to <= line.size and is_separator(line[span.from..span.to])
}

// Finds the first separator that has a step on each side of it, and isn't in brackets. An answer in
// words is never a note, so the bracket or the colon that would make it one separates it too.
fn first_separator(text: Str) -> Span? {
  claim if result is some(found) { is_separator_at(text, found) }

  start = try step_start(text)
  in_words = answer_size(text[start..])
  var at = start + (in_words else (try first_sign(text[start..])) + 1)
  if in_words is not none and text.bytes[at..] is [':', ' ' | '\t', ..] {
    return before_step(text, Span { from: at, to: at + 1 })
  }

  while at < text.size {
    if separator_size(text, at) is some(size) {
      return before_step(text, Span { from: at, to: at + size })
    }

    if text[at] == '(' {
      if text[at - 1].is_space() and answer_size(text[at..]) is not none {
        return Span { from: at, to: at }
      }

      at = closing_bracket(text, at) else at
    }

    at += 1
  }

  none
}

fn before_step(text: Str, separator: Span) -> Span? {
  if step_start(text[separator.to..].trim_start()) is none { none } else { separator }
}

// The comma of ", so" and ", =>" is only the end of the part before.
fn separator_size(text: Str, at: Int) -> Int? {
  proved require 0 < at < text.size
  claim if result is some(size) {
    0 < size <= text.size - at and is_separator(text.bytes[at..at + size])
  }

  if text.bytes[at..] is not [',', ' ' | '\t', ..] { return connective_size(text, at) }
  next = text.size - text[at + 1..].trim_start().size
  if connective_size(text, next) is none { 1 } else { none }
}

// The size of the arrow or the "so" that starts here, unless that's a part of "<=>" or of a word.
fn connective_size(text: Str, at: Int) -> Int? {
  proved require 0 < at <= text.size
  claim if result is some(size) {
    0 < size <= text.size - at and is_separator(text.bytes[at..at + size])
  }

  (last, rest) = (text[at - 1], text.bytes[at..])
  if last == '<' { return none }
  if rest is ['s' | 'S', 'o' | 'O', next, ..] and not last.is_letter() and not next.is_letter() {
    return 2
  }

  arrows.first_where(arrow => rest.starts_with(arrow))?.size
}

fn closing_bracket(text: Str, open: Int) -> Int? {
  claim if result is some(close) { close >= open }

  var depth = 0
  for at in open..text.size {
    if text[at] == '(' { depth += 1 }
    if text[at] == ')' { depth -= 1 }
    if depth == 0 { return at }
  }

  none
}
