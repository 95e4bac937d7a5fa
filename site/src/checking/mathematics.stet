// What the claims in this folder mean by the mathematics on a line. None of this runs, and it
// shares nothing with the code that finds labels and lead-ins.

// Whether the last `size` bytes are mathematics that's alone on its line, or set off by a space.
// After a word that takes a count, as in "Question 3 - x = 7", it's unclear where it starts.
pub spec fn ends_in_mathematics(line: [u8], size: Int) -> Bool {
  from = line.size - size
  0 <= from < line.size
    and (from == 0 or line[from - 1].is_space())
    and not follows(line, from, "question ")
    and not follows(line, from, "problem ")
    and not follows(line, from, "exercise ")
    and not follows(line, from, "step ")
    and is_mathematics(last_of(line, size))
}

// This goes by the characters alone, so it takes in many mistyped lines too.
pub spec fn is_mathematics(text: [u8]) -> Bool {
  starts_as_a_term(text)
    and (any at in 0..text.size { is_relation_at(text, at) })
    and has_one_letter_at_most(text)
    and every at in 1..text.size { not is_misplaced(text, at) and not is_lead_in_at(text, at) }
}

spec fn has_one_letter_at_most(text: [u8]) -> Bool {
  every a in text {
    every b in text {
      if a.is_letter() and b.is_letter() { a.lower_ascii() == b.lower_ascii() }
    }
  }
}

// As is the last character of "x2", "2. ", "2)", "(ii)" or "(x) 2".
spec fn is_misplaced(text: [u8], at: Int) -> Bool {
  require 0 < at < text.size

  is_in_number = text[at].is_digit() or (text[at] == '.' and at < text.size - 1)
  (text[at - 1].is_letter() and text[at].is_digit())
    or (text[at - 1] == '.' and text[at].is_space())
    or (text[at] == ')' and every open in 0..at { text[open] != '(' })
    or (text[at] == ')' and follows(text, at, "ii"))
    or (is_in_number and any close in 0..at {
      text[close] == ')' and every gap in close + 1..at { text[gap].is_space() }
    })
}

// A "=>" may mean "≥", unless another relation follows it.
pub spec fn is_lead_in_at(text: [u8], at: Int) -> Bool {
  (any sign in ["<=>", "->", "⇔", "⇒", "→", "∴", "•"] { appears_at(text, sign, at) })
    or (appears_at(text, "=>", at)
      and any later in at + 2..text.size { is_relation_at(text, later) })
}

spec fn starts_as_a_term(text: [u8]) -> Bool {
  first = text.first() else return false
  first.is_letter()
    or first.is_digit()
    or first is '.' | '(' | '[' | '{' | '+'
    or (first == '-' and text.get(1) != '>')
    or appears_at(text, "−", 0)
    or appears_at(text, "–", 0)
    or appears_at(text, "—", 0)
}

// Digits in round brackets, which stand alone or have a space and then a question after them.
pub spec fn starts_with_numbering(text: [u8]) -> Bool {
  any close in 2..text.size {
    text[0] == '('
      and (every at in 1..close { text[at].is_digit() })
      and text[close] == ')'
      and any next in close + 1..=text.size {
        (every gap in close + 1..next { text[gap] is ' ' | '\t' })
          and (next == text.size or (next > close + 1 and is_question_at(text, next)))
      }
  }
}

// A digit, a letter, an opening bracket, or a minus with no space after it.
spec fn is_question_at(text: [u8], at: Int) -> Bool {
  first = text.get(at) else return false
  first.is_digit()
    or first.is_letter()
    or first is '(' | '[' | '{'
    or any minus in ["-", "−", "–", "—"] {
      appears_at(text, minus, at) and text.get(at + minus.size) is not some(' ' | '\t')
    }
}

pub spec fn is_relation_at(text: [u8], at: Int) -> Bool {
  text.get(at) is some('=' | '<' | '>')
    or appears_at(text, "≤", at)
    or appears_at(text, "≥", at)
    or appears_at(text, "⩽", at)
    or appears_at(text, "⩾", at)
}

pub spec fn has_no_sign(text: [u8], from: Int, to: Int) -> Bool {
  every at in from..to { not is_relation_at(text, at) }
}

// Two letters in a row. Any byte past ASCII may be a part of one.
pub spec fn is_word_at(text: [u8], at: Int) -> Bool {
  0 <= at <= text.size - 2
    and every place in at..at + 2 { text[place].is_letter() or text[place] >= 128 }
}

// Past any digits and spaces, there's the start of "d.p.", "dp" or "decimal".
pub spec fn is_places_at(text: [u8], from: Int) -> Bool {
  0 <= from and any at in from..text.size - 1 {
    (every place in from..at { text[place].is_digit() or text[place].is_space() })
      and text[at] is 'd' | 'D'
      and text[at + 1] is '.' | 'p' | 'P' | 'e' | 'E'
  }
}

// Past any stops, there's a tick, or a space and a round bracket that opens with a word or places.
pub spec fn is_last_note_at(text: [u8], from: Int) -> Bool {
  0 <= from and any at in from..text.size { are_stops(text[from..at]) and opens_note(text, at) }
}

pub spec fn opens_note(text: [u8], at: Int) -> Bool {
  appears_at(text, "✓", at)
    or (0 < at < text.size
      and text[at - 1].is_space()
      and text[at] == '('
      and (is_word_at(text, at + 1) or is_places_at(text, at + 1)))
}

// The first `size` bytes start with a word, and end in a colon or a comma and a space.
pub spec fn is_first_note(text: [u8], size: Int) -> Bool {
  2 <= size <= text.size
    and is_word_at(text, 0)
    and text[size - 2] is ',' | ':'
    and text[size - 1].is_space()
}

pub spec fn are_stops(text: [u8]) -> Bool {
  every byte in text { byte.is_space() or byte is '.' | ',' }
}

spec fn follows(line: [u8], at: Int, word: [u8]) -> Bool {
  word.size <= at <= line.size
    and every index in 0..word.size { line[at - word.size + index].lower_ascii() == word[index] }
}

pub spec fn last_of(line: [u8], size: Int) -> [u8] {
  require 0 <= size <= line.size

  line[line.size - size..]
}

pub spec fn without_ending(line: [u8]) -> [u8] { without_last(without_last(line, '.'), ',') }

spec fn without_last(line: [u8], mark: u8) -> [u8] {
  if line.last() == mark { line[..line.size - 1] } else { line }
}

// Whether the rest is the end of the line, and still has any mathematics that the line ends in.
pub spec fn is_fair_cut(line: [u8], rest: [u8]) -> Bool {
  rest.size <= line.size
    and rest == last_of(line, rest.size)
    and every size in rest.size + 1..=line.size { not ends_in_mathematics(line, size) }
}

// A fair cut, except that a line which starts with numbering may lose just that.
pub spec fn is_fair_numbering(line: [u8], rest: [u8]) -> Bool {
  rest.size <= line.size
    and rest == last_of(line, rest.size)
    and every size in rest.size + 1..=line.size {
      if ends_in_mathematics(line, size) { size == line.size and starts_with_numbering(line) }
    }
}

pub proof fn only_numbering_is_lost(line: [u8], numbered: [u8], bare: [u8], last: [u8]) {
  require is_fair_cut(line, numbered), is_fair_numbering(numbered, bare), is_fair_cut(bare, last)
  claim last.size <= line.size and last == last_of(line, last.size)
  claim every size in last.size + 1..=line.size {
    if ends_in_mathematics(line, size) { size == numbered.size and starts_with_numbering(numbered) }
  }
}

pub proof fn relation_is_in_the_whole(text: [u8], from: Int) {
  require 0 <= from <= text.size
  require any at in 0..text.size - from { is_relation_at(text[from..], at) }
  claim any at in from..text.size { is_relation_at(text, at) }
}

pub proof fn lead_in_is_in_the_whole(text: [u8], from: Int, to: Int) {
  require 0 <= from <= to <= text.size
  claim if is_lead_in_at(text[from..to], 0) { is_lead_in_at(text, from) }
}

// What opens with a bracket and isn't mathematics doesn't become so with a number in front.
pub proof fn number_adds_no_mathematics(text: [u8], from: Int) {
  require 0 <= from < text.size, text[from] == '(', not is_mathematics(text[from..])
  require every at in 0..from {
    text[at].is_digit() or text[at] is '(' | '.' | ')' | ' ' | '\t'
  }

  claim not is_mathematics(text)
}
