// Cuts a line such as "3x = 12, so x = 4" into the steps that share it.
import ../algebra/expression { Span }
import ./notes { answer_size, first_sign, step_start, without_stops }

const arrows: List<Str> = ["=>", "->", "⇒", "→"]

// The separator is all that comes between this part and the next.
pub data Part { text: Str, separator: Str }

pub fn parts_of(line: Str) -> List<Part> {
  var parts = List<Part>(), rest = line
  while first_separator(rest) is some(found) {
    text = without_stops(rest[..found.from])
    next = rest[found.to..].trim_start()
    parts.push(Part { text, separator: rest[text.size..rest.size - next.size] })
    rest = next
  }

  parts + [Part { text: rest, separator: "" }]
}

// Finds the first separator that has a step on each side of it, and isn't in brackets. An answer in
// words is never a note, so the bracket or the colon that would make it one separates it too.
fn first_separator(text: Str) -> Span? {
  start = try step_start(text)
  in_words = answer_size(text[start..])
  var at = start + (in_words else (try first_sign(text[start..])) + 1)
  if in_words is not none and text.bytes[at..] is [':', ' ' | '\t', ..] {
    return before_step(text, Span { from: at, to: at + 1 })
  }

  while at < text.size {
    if separator_size(text, at) is some(size) {
      return before_step(text, Span { from: at, to: at + size })
    }

    if text[at] == '(' {
      if text[at - 1].is_space() and answer_size(text[at..]) is not none {
        return Span { from: at, to: at }
      }

      at = closing_bracket(text, at) else at
    }

    at += 1
  }

  none
}

fn before_step(text: Str, separator: Span) -> Span? {
  if step_start(text[separator.to..].trim_start()) is none { none } else { separator }
}

// The comma of ", so" and ", =>" is only the end of the part before.
fn separator_size(text: Str, at: Int) -> Int? {
  if text.bytes[at..] is not [',', ' ' | '\t', ..] { return connective_size(text, at) }
  next = text.size - text[at + 1..].trim_start().size
  if connective_size(text, next) is none { 1 } else { none }
}

// The size of the arrow or the "so" that starts here, unless that's a part of "<=>" or of a word.
fn connective_size(text: Str, at: Int) -> Int? {
  proved require 0 < at <= text.size

  (last, rest) = (text[at - 1], text.bytes[at..])
  if last == '<' { return none }
  if rest is ['s' | 'S', 'o' | 'O', next, ..] and not last.is_letter() and not next.is_letter() {
    return 2
  }

  arrows.first_where(arrow => rest.starts_with(arrow))?.size
}

fn closing_bracket(text: Str, open: Int) -> Int? {
  var depth = 0
  for at in open..text.size {
    if text[at] == '(' { depth += 1 }
    if text[at] == ')' { depth -= 1 }
    if depth == 0 { return at }
  }

  none
}
