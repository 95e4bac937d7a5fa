// Checks by substitution, such as "2(2) + 3 = 7" under "x = 2".
import ../algebra/fraction { Fraction }
import ../algebra/line { Line, disagreement }
import ../algebra/ratio { Ratio }
import ../algebra/relation { Relation }
import ../algebra/written { Written, are_true_at }
import ../drawing/typeset { are_set_alike }
import ../method/draft { start_from }
import ../method/method { is_isolated }
import ../method/terms { comes_to, constant_of }
import ../reading/reader { in_full, read_below, read_plain_step, read_continued, read_step }
import ../reading/signs { starts_with_answer_sign }
import ../reading/trouble { Unreadable }
import ./rows { PastedRow }

// A line with no letter, and what its sides come to.
pub type Check { pub readonly written: Written, pub readonly links: List<Link> }
  claim @links.map(link => link.line) == @written.links

pub type Link {
  pub readonly line: Line,
  pub readonly left: Fraction,
  pub readonly relation: Relation,
  pub readonly right: Fraction,
}
  claim @line.statement is :comparison(sides)
    and not (sides.left.has_unknown() or sides.right.has_unknown())
    and sides.relation == @relation
    and every x: Ratio {
      comes_to(sides.left, x, @left.ratio()) and comes_to(sides.right, x, @right.ratio())
    }

pub fn Check.is_true(self) -> Bool {
  claim every x: Ratio { result == are_true_at(@written.links, x) }

  @links.all(link => link.is_true())
}

fn Link.is_true(self) -> Bool {
  claim every x: Ratio { result == @line.statement.is_true_at(x) }

  @relation.holds(@left, @right)
}

// What the sides come to, as in "7 = 8 = 7".
pub fn Check.worked_out(self) -> Text {
  @links[0].left.written()
    + @links.map(link => " {link.relation.symbol} {link.right.written()}").join("")
}

// A line is only a check if its problem has an answer somewhere above it.
pub fn read_check(row: PastedRow, answer_letter: Char?, just_above: Line?) -> Check? {
  claim if answer_letter is none { result is none }
  claim if result is some(check) { check.written.text() == check_text(row, just_above) }

  letter = try answer_letter
  written = (if row.continues() {
    read_continued(row.text, just_above)
  } else {
    read_step(row.without_check_word(), letter)
  }) catch _ {
    return none
  }

  var links = List<Link>()
  for line in written.links { links.push(try link_of(line)) }
  Check { written, links }
}

// Reads a line such as "Check: 2x+3=7", if a check can go there and it's typeset as the problem is.
pub fn read_problem_again(row: PastedRow, answer_letter: Char?, problem: Line?) -> Written? {
  claim if answer_letter is none { result is none }
  claim if result is some(written) {
    row.opens_check()
      and written.text() == row.without_check_word()
      and problem is some(own)
      and written.follows(own)
  }

  if answer_letter is none or not row.opens_check() { return none }
  own = try problem
  line = read_plain_step(row.without_check_word(), own.letter) catch _ { return none }

  // Nothing is proved of the typesetting, so it's never the only reason to pass over a line.
  if are_set_alike(own, line) and disagreement(own, line) is none { Written(line) } else { none }
}

// What the reader makes of a row with the word "Check" in front of it.
pub fn not_a_check(row: PastedRow, previous: Line?) -> Unreadable {
  _ = read_below(row.with_check_word(), previous, none, false) catch reason { return reason }
  panic("a line has only one letter")
}

pub spec fn check_text(row: PastedRow, just_above: Line?) -> [u8] {
  if row.continues() { in_full(row.text, just_above) } else { row.without_check_word().bytes }
}

fn link_of(line: Line) -> Link? {
  sides = try line.sides()
  if sides.left.has_unknown() or sides.right.has_unknown() { return none }
  (left, right) = (constant_of(sides.left), constant_of(sides.right))
  Link { line, left, relation: sides.relation, right }
}

// Whether it's a line such as "x = 2", "6/2 = x" or "x > -3", which a student could check.
pub fn states_answer(line: Line) -> Bool {
  sides = line.sides() else return false

  // The terms have their arithmetic done, so they can't tell x from 2x/2.
  is_bare = sides.left.form is :unknown or sides.right.form is :unknown
  is_bare and start_from(line) is some(start) and is_isolated(start) and start.terms().size == 2
}

// The problem's letter, if the line starts with that and a sign. Such a line counts as an answer if
// it can't be read, as "x = 2 cm" can't.
pub fn answer_letter_of(row: PastedRow, problem: Line?) -> Char? {
  letter = (try problem).letter
  var rest = try row.as_working()
  if rest.next_char()?.lower_ascii() != letter.lower_ascii() { return none }
  if starts_with_answer_sign(rest.trim_start()) { letter } else { none }
}
