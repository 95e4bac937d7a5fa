import ../picking { picked }
import ../method/problems { Problem }
import ../reading/reader { read_line }

fn kept(line: Str) -> Text { take_labels(line).text }

fn is_readable(text: Str, unknown: Char) -> Bool {
  _ = read_line(text, unknown) catch _ { return false }
  true
}

// The unknowns include those that a label might be taken for, and the openings those that a label
// might run into.
const unknowns: List<Char> = ['x', 'X', 'a', 'B', 'q', 'Q', 's']

const openings: List<Str> = [
  "", "2x + ", "2(x) + ", "1.5x - ", ".5x + ", "(x) + ", "(2) - ", "- x - ", "---x + ", "−2 + ",
  "12 - ", "x/2 + ",
]

const headings: List<Str> = [
  "", "  ", "Q1 ", "q12. ", "Question 3: ", "PROBLEM 4) ", "Exercise 1.2: ", "Q1.2.3. ",
]

const labels: List<Str> = [
  "", "1. ", "12)", "2)\t", "c) ", "(c) ", "c. ", "12c) ", "Step 2: ", "step 10 ",
]

const typed_lead_ins: List<Str> = [
  "", "so ", "Therefore ", "=> ", "<=>", "->", "⇒ ", "⇔", "→ ", "∴ ", "• ", "Solve ", "Solve: ",
  "Answer:",
]

const endings: List<Str> = ["", ".", ",", ". \t"]

data Dressing { heading: u8, label: u8, lead_in: u8, ending: u8 }

test "the mathematics is left whole, whatever is written around it" (
  problem: Problem,
  opening: u8,
  is_spaced: Bool,
  dressings: List<Dressing>,
) {
  for unknown in unknowns {
    spaced = "{picked(openings, opening)}{problem.typed()}".replace("x", "{unknown}")
    mathematics = if is_spaced { spaced } else { spaced.replace(" ", "") }
    expect is_readable(mathematics, unknown) and kept(mathematics) == mathematics
    for around in dressings {
      front = picked(headings, around.heading)
        + picked(labels, around.label)
        + picked(typed_lead_ins, around.lead_in)

      // With no other letter, "(c) -1 < 0" is itself a line of mathematics.
      is_in_c = front.ends_with("(c) ") and is_readable("(c) {mathematics}", 'c')
      expected: Text = if is_in_c { "(c) {mathematics}" } else { mathematics }
      text = kept("{front}{mathematics}{picked(endings, around.ending)}")

      // A spaced minus after a bare count may be a dash, so that label stays on.
      unclear = ["Q1 ", "step 10 "].first_where(
        label => front.ends_with(label) and mathematics.starts_with("- ")
      )
      expect text == "{unclear else ""}{expected}"
    }
  }
}

test "the same comes off the front, whatever notes or steps follow the mathematics" (
  problem: Problem,
  opening: u8,
  around: Dressing,
) {
  front = picked(headings, around.heading)
    + picked(labels, around.label)
    + picked(typed_lead_ins, around.lead_in)
  for unknown in unknowns + ['c'] {
    line = front + "{picked(openings, opening)}{problem.typed()}".replace("x", "{unknown}")
    for tail in [" (take 3) ✓", " so y = 2", ", no solution", " (never true)", " => 2 = z"] {
      expect kept("{line}{tail}") == "{kept(line)}{tail}"
    }
  }
}

const loose_labels: List<Str> = [
  "Problem ", "Question ", "exercise ", "Step ", "Q1 - ", "Q1-", "Step 2 – ", "Step 2- ",
  "Question 3—", "Exercise 1.2 - ", "Q1 Step 12 — ",
]

test "a line is read as its own mathematics, or not at all" (problem: Problem) {
  for label in loose_labels {
    for opening in openings {
      mathematics = "{opening}{problem.typed()}"
      text = kept("{label}{mathematics}")
      expect text == mathematics or not unknowns.any(unknown => is_readable(text, unknown))
    }
  }
}

test "every heading, label and lead-in comes off, in every combination" {
  mathematics = each("2x = 4", "0≤0", ".5c > -1", "-(X + 1) < 2")
  for heading in headings {
    for label in labels {
      for lead_in in typed_lead_ins {
        expect kept("{heading}{label}{lead_in}{mathematics}") == mathematics
      }
    }
  }
}

const term_openings: List<Str> = [
  "2x + ", "0 - ", "x + ", "X/2 - ", "(x) + ", "(2) x + ", "[x] + ", "\{x} + ", "-x + ", "−2 + ",
  "–(x) + ", "—.5 + ", "--x + ",
]

const other_openings: List<Str> = [
  "- ", "− ", "– ", "— ", "-\t", "+", "+ ", "* ", "× ", "/", "= ", "< ", "≥ ", ".5 + ",
]

test "digits in brackets are numbering just when a space and then a term follow" (
  count: u16,
  problem: Problem,
) {
  for opening in term_openings + other_openings {
    rest = "{opening}{problem.typed()}"
    for space in ["", " ", "\t", "   "] {
      line = "({count}){space}{rest}"
      found = take_labels(line)
      if space != "" and term_openings.has(opening) {
        expect found.has_label and found.number == "({count})" and found.text == rest
      } else {
        expect not found.has_label and found.number is none and found.text == line
      }
    }
  }
}

expect kept(each("(3) -2x < 6", "Q1 (3) -2x < 6", "(3) so -2x < 6")) == "-2x < 6"

test "only whole digits in round brackets are numbering" {
  line = each("(2.5) x = 5", "(-2) x = 4", "( 2 ) x = 4", "[2] x = 4", "(2] x = 4", "() x", "(2")
  expect kept(line) == line
}

// A line has one number, and it comes before any lead-in.
expect kept(each("1) (2) x = 4", "Step 1: (2) x = 4", "so (2) x = 4")) == "(2) x = 4"
expect kept("Problem 2(3) x = 12") == "2(3) x = 12"

// A bracketed letter is a label unless it could be the unknown.
expect kept("(b) 2X = 4") == "2X = 4"
expect kept("(b) -2a = 4") == "-2a = 4"
expect kept("(a) 2a = 4") == "2a = 4"
expect kept("(c) 0<0") == "0<0"
expect kept("(c) => 0≤0") == "0≤0"
expect kept("(c) => 3") == "(c) => 3"
expect kept("(a) - 2A = 4") == "(a) - 2A = 4"

// Digits that touch the mathematics, and not the word, aren't its count.
expect kept("Problem 2x + 3 = 7") == "2x + 3 = 7"
expect kept("Question 2(x + 3) = 8") == "2(x + 3) = 8"
expect kept("Step 7+x = 4") == "7+x = 4"
expect take_labels(each("Problem 2x + 3 = 7", "Question 1a")).has_heading

expect kept(each("Q2x = 4", "Question 2a) x = 4", "Question 2(a) x = 4", "Step 2=> x = 4"))
  == "x = 4"

// No part of a count such as 1.2 is left on the line.
expect kept("Exercise 1.2 (x + 1) = 9") == "(x + 1) = 9"
expect kept(each("Q1.2 -x = 9", "Q1.2: -x = 9", "Q1.2b) -x = 9", "Step 1.2 => -x = 9")) == "-x = 9"
expect kept(each("Exercise 1.2", "Exercise 1.2.", "Question 3,")) == ""

// But the point may just end the count, with no space after it.
expect kept("Q1.2x = 4") == "2x = 4"
expect kept("Q1.2 = x") == "2 = x"
expect kept("Q1.2.5 = x") == "2.5 = x"

test "a label stays on, with a reason, if it's unclear where it ends" {
  line = each("Step 7-x = 4", "Q1 - x = 4", "Q1.2 - x = 4", "Problem 5 + x = 7", "Step 0.5x = 1")
  expect kept(line) == line and unclear_label(line) is not none
}

expect kept(each("Q1: - x = 4", "Q1. - x = 4", "Step 1) - x = 4", "Step 1-> - x = 4")) == "- x = 4"
expect unclear_label(each("Q1 -x = 4", "Step 1", "x^2 = 4", "")) is none

test "a subquestion is only numbering if it's alone or before a space" {
  line = each("1a)2a = 4", "a.5 = 2", "e.g. 2x = 4", "x. 2x = 4", "A. 2x = 4")
  expect kept(line) == line
}

expect kept(each("Question 2a. x = 4", "Q1 2b) x = 4")) == "x = 4"

test "only one letter or a numeral up to x names a subquestion" {
  line =
    each("(xi) 2x = 4", "ab) 2x = 4", "(iiii) 2x = 4", "[b] 2x = 4", "() 2x = 4", "1.5(b) 2x = 4")
  expect kept(line) == line
}

// A numeral of several letters is never the unknown, and a "=>" may be the first step's own sign.
expect kept("(ii) i + 1 = 7") == "i + 1 = 7"
expect kept("1. (a) + 1 = 7") == "(a) + 1 = 7"
expect kept("2(x) => 4, so x => 2") == "2(x) => 4, so x => 2"

expect kept(each("Question 1(ii) x = 4", "Q1B) x = 4", "Q1 2(b)x = 4")) == "x = 4"
expect kept(each("Question 1a:", "Q1k.", "Exercise 1.2b")) == ""
expect take_labels("Q1a.").number == "a."
expect kept("Question 1a 3x = 9") == "1a 3x = 9"
expect kept("Step 1a") == "1a"

const alphabet = "abcdefghijklmnopqrstuvwxyz"
const counts: List<Str> = ["", "1", "12 ", "1.", "1. ", "1) ", "(1) "]

fn subquestion_names() -> List<Text> {
  "{alphabet}{alphabet.upper_ascii()}".char_list().map(letter => "{letter}")
    + ["ii", "iii", "iv", "vi", "vii", "viii", "ix", "IV"]
}

test "any letter or Roman numeral is numbering, with or without a number in front" {
  count = counts[each(0..counts.size)]
  for name in subquestion_names() {
    for number in ["{count}{name})", "{count}({name})"] {
      other = if name.lower_ascii() == "x" { "y" } else { "x" }
      for rest in ["", "3x = 9", "-{other} < 2", "2({name}) = 4"] {
        found = take_labels("{number} {rest}")
        expect found.number == number and found.has_label and found.text == rest
      }
    }
  }
}

test "a line that can be read loses nothing to numbering, whatever its unknown" (
  problem: Problem,
  joint: u8,
) {
  for letter in "{alphabet}ABIX".char_list() {
    for count in ["", "2", "2 ", "(2)"] {
      operator = picked([" + ", " -", "/2 + ", "(3) - ", " * 2 + "], joint)
      line = "{count}(x){operator}{problem.typed()}".replace("x", "{letter}")
      expect is_readable(line, letter) and kept(line) == line
    }
  }
}

test "a question's number and subquestion are a heading, if they're alone" {
  word = each("Question ", "Q", "exercise ")
  for name in subquestion_names() {
    found = take_labels("{word}12{name}")
    expect found.has_heading and found.text == "" and found.number is none
  }
}
