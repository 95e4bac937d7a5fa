// Turns text into lines and rounded answers. Text that can't be read fails with Unreadable.
import big { Integer }
import ../algebra/expression { Span }
import ../algebra/line { Line, Statement }
import ../algebra/relation { Relation }
import ../algebra/rounding { Fixed, RoundedAnswer }
import ../algebra/written { Written, main_link, sides_of }
import ./parser { parse, parse_links }
import ./signs { has_relation }
import ./spaces { plainly_spaced }
import ./tokens { Token, has_sign, tokenize }
import ./trouble { Trouble, Unreadable, max_characters }

// Reads the line that a problem starts from. Its first letter is the unknown.
pub fn read_problem(text: Str) -> Line { read_line(text, unknown_of(text)) }

pub fn unknown_of(text: Str) -> Char {
  check_size(text)
  if answer_in_words(text) is not none { fail whole_line(text, :no_relation) }
  tokenize(text).filter_map(letter_of).first() else fail whole_line(text, :no_unknown)
}

// Reads a later line that a student wrote, if it has two sides or is an answer in words.
pub fn read_plain_step(text: Str, letter: Char) -> Line {
  check_size(text)
  read_line(text, letter)
}

// Reads a later line that a student wrote, with any number of sides.
pub fn read_step(text: Str, letter: Char) -> Written {
  claim if succeeds { result.text() == text and result.ends.letter == letter }

  line = read_plain_step(text, letter) catch reason {
    if reason.trouble != :second_relation { fail reason }
    return read_run_on(text, letter)
  }

  Written(line)
}

// The = of "=>" and "=<" is part of another sign.
pub fn is_continued(text: Str) -> Bool {
  text.bytes is ['=', ..] and text.bytes is not ['=', '<' | '>', ..]
}

// Reads a line such as "= 4" as the rest of the one just above it.
pub fn read_continued(text: Str, just_above: Line?) -> Written {
  require is_continued(text)
  claim if succeeds { result.text() == in_full(text, just_above) }

  check_size(text)
  start = just_above else fail whole_line(text, :nothing_above)
  if start.sides() is none { fail whole_line(text, :nothing_above) }
  read_run_on("{start.text} {text}", start.letter) catch reason {
    // The line above can be read, so what's blamed is in this one.
    fail Unreadable { ..reason, span: reason.span.moved(-start.text.size - 1) }
  }
}

pub spec fn in_full(text: Str, just_above: Line?) -> [u8] {
  if is_continued(text) and just_above is some(start) {
    start.text.bytes + " " + text.bytes
  } else {
    text.bytes
  }
}

// The text has to have more than one sign.
fn read_run_on(text: Str, letter: Char) -> Written {
  claim if succeeds { result.text() == text and result.ends.letter == letter }

  var links = List<Line>()
  for link in parse_links(tokens_in(text, letter)) {
    links.push(linear_line(text, letter, :comparison(link)))
  }

  Written.run_on(links, read_line(ends_of(text, links), letter))
}

fn ends_of(text: Str, links: [Line]) -> Text {
  left = sides_of(links[0]).left.span
  sign = sides_of(main_link(links)).relation_span
  right = sides_of(links[links.size - 1]).right.span
  [left, sign, right].map(part => text[part.from..part.to]).join(" ")
}

// Reads a line of homework. It's the problem if nothing above it could be read, unless the problem
// is up there and mistyped.
pub fn read_below(text: Str, previous: Line?, just_above: Line?, has_typo: Bool) -> Written {
  spec source = if is_continued(text) { just_above } else { previous }
  claim if succeeds { result.text() == in_full(text, just_above) }
  claim if succeeds and source is some(above) { result.ends.letter == above.letter }
  claim if succeeds and source is none and not has_typo { not result.runs_on() }

  if is_continued(text) { return read_continued(text, just_above) }
  if previous is some(above) { return read_step(text, above.letter) }
  if has_typo { read_step(text, unknown_of(text)) } else { Written(read_problem(text)) }
}

// Reads a line such as "x ≈ 0.33", or returns none if it has another form. If the unknown's letter
// isn't given, any will do.
pub fn read_rounded(text: Str, letter: Char?) -> RoundedAnswer? {
  claim if succeeds and result is some(answer) { answer.text == text }

  sign = try find_approximately(text)
  (left, right) = (text[..sign.from], text[sign.to..])
  (front, back) = (tokenize(left), tokenize(right)) catch _ { return none }
  is_negative = back[0].symbol is :minus
  [first, _] = front else return none
  [last, _] = back[(if is_negative { 1 } else { 0 })..] else return none
  (:letter(own), :number(_)) = (first.symbol, last.symbol) else return none
  check_size(text)
  check_letter(first, letter else own)

  digits = right[last.span.from..last.span.to]
  size = Integer.parse_decimal(digits.replace(".", "")) else panic("a number has digits")
  RoundedAnswer {
    text,
    letter: letter else own,
    numeral: if is_negative { "−{digits}" } else { digits },
    number: Fixed {
      units: if is_negative { size.neg() } else { size },
      places: digits.cut('.').1?.size else 0,
    },
  }
}

// A problem can't be a rounded answer, so that needs a step above it, or a mistyped problem.
pub fn read_rounded_below(text: Str, previous: Line?, has_typo: Bool) -> RoundedAnswer? {
  claim if succeeds and result is some(answer) {
    answer.text == text and (previous is not none or has_typo)
  }

  if previous is none and not has_typo { none } else { read_rounded(text, previous?.letter) }
}

// Finds a ≈, or else a ~ that's typed for one.
pub fn find_approximately(text: Str) -> Span? {
  for sign in ["≈", "~"] {
    if text.find_bytes(sign) is some(from) { return Span { from, to: from + sign.size } }
  }

  none
}

// This has no limit on length, since expanding a line can make it longer than a student may type.
pub fn read_line(text: Str, letter: Char) -> Line {
  claim if succeeds { result.text == text and result.letter == letter }
  claim every relation: Relation {
    if succeeds and has_sign(text, relation) { result.has_relation(relation) }
  }

  linear_line(text, letter, answer_in_words(text) else read_comparison(text, letter))
}

fn linear_line(text: Str, letter: Char, statement: Statement) -> Line {
  Line(text, letter, statement) catch reason {
    match reason {
      :unknown_squared(span) => fail Unreadable { trouble: :unknown_squared, span }
      :unknown_in_divisor(span) => fail Unreadable { trouble: :unknown_in_divisor, span }
      :zero_divisor(span) => fail Unreadable { trouble: :zero_divisor, span }
    }
  }
}

fn read_comparison(text: Str, letter: Char) -> Statement {
  claim every relation: Relation {
    if succeeds and has_sign(text, relation) {
      result is :comparison(sides) and sides.relation == relation
    }
  }

  :comparison(parse(tokens_in(text, letter)))
}

fn tokens_in(text: Str, letter: Char) -> List<Token> {
  found = tokenize(text)
  for token in found { check_letter(token, letter) }

  found
}

// Case is ignored, since phones and word processors capitalize the start of a line.
fn check_letter(token: Token, letter: Char) {
  if letter_of(token) is some(other) and other.lower_ascii() != letter.lower_ascii() {
    fail Unreadable { trouble: :second_letter(letter), span: token.span }
  }
}

pub fn answer_in_words(text: Str) -> Statement? {
  claim every relation: Relation {
    if has_sign(text, relation) { result is none }
  }

  if has_relation(text) { return none }
  match plainly_spaced(text).trim().trim_suffix(".").lower_ascii() {
    "no solution" | "no solutions" | "no real solutions" | "never true" => :no_solution
    "every number" | "every solution" | "every number is a solution" | "any number" => :every_number
    "all numbers" | "all real numbers" | "always true" | "infinitely many solutions" =>
      :every_number
    else => none
  }
}

fn letter_of(token: Token) -> Char? {
  if token.symbol is :letter(letter) { letter } else { none }
}

// The limit also bounds how deep the parser goes, and how large numbers get.
fn check_size(text: Str) {
  if text.is_blank() { fail whole_line(text, :empty) }
  if text.char_count() > max_characters { fail whole_line(text, :too_long) }
}

fn whole_line(text: Str, trouble: Trouble) -> Unreadable {
  Unreadable { trouble, span: Span { from: 0, to: text.size } }
}
