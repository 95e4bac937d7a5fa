import ../picking { picked }
import ./helpers { described, markings }
import ./splitting { split_problems }
import ./sheets { Break, Question, Remark, Sheet }

fn marked(homework: Str) -> Marking { markings(homework)[0] }

expect marked("2x + 1 = 7\n2x = 6\nx = 3").verdict() == :solved
expect marked("7 = 2x + 1\n3 = x").verdict() == :solved
expect marked("x = x + 1\n0 = 1\nNo solution").verdict() == :solved
expect marked("2x + 1 = 7\nx = 6/2").verdict() == :unfinished
expect marked("x = x + 1\n0 = 1").verdict() == :unfinished
expect marked("2x + 1 = 7\nx = 3\n2x = 6").verdict() == :unfinished
expect marked("2x + 1 = 7").verdict() == :not_started
expect marked("x = 3").verdict() == :not_started
expect marked("2x + 1 = 7\n\n2x = 8\nx = 4").verdict() == :faulty_at(3)
expect marked("2x = 6\n\n2x/2 = 6/2\n\n2x = 3\n\nx = 3/2").verdict() == :faulty_at(5)
expect marked("2x + 1 = 7\n2x = \nx = 3").verdict() == :unreadable_at(2)
expect marked("2x + 1 = 7\n2x = \nx = 4").verdict() == :faulty_at(3)

expect marked("1) 2x + 3 = 7\n2) Take 3:\n2x = 7 - 3\n3) 2x = 10\n4) x = 5").verdict()
  == :faulty_at(4)

// The problem's own line is the first with a sign, unless that starts with "Check".
expect marked("Page 7\n2x ≤\n2x <{each("\n2x = 6\nx = 4", "")}").verdict() == :unreadable_at(2)
expect marked("{each("2 + 3 = 7", "Checkers = 2x")}\n2x = 6\nx = 4").verdict() == :unreadable_at(1)
expect marked("Check: 2x = 6\n2x = 6\nx = 4").verdict() == :faulty_at(3)

// A false check only changes the verdict on working that's solved.
expect marked("2x = 6\nx = 3\n6 = 6\n5 = 6\n4 = 6").verdict() == :false_check_at(4)
expect marked("2x = 6\nx = 6/2\n{each("6 = 6", "5 = 6")}").verdict() == :unfinished
expect marked("x = 3\n{each("3 = 3", "2 = 3")}").verdict() == :not_started
expect marked("2x = 6\nx = 3\n5 = 6\n?!").verdict() == :unreadable_at(4)

// A run-on line counts as its ends, but all of it has to follow.
expect marked("2x = 6\nx = 6/2 = 3").verdict() == :solved
expect marked("2x = 6\nx = 3 = 6/2").verdict() == :unfinished
expect marked("2x < 6\nx < 6/2 = 3\n2(1) = 2 < 6").verdict() == :solved
expect marked("2x = 6\n{each("x = 6/3 = 3", "3 = x = 3", "x = 3 < 4")}").verdict() == :faulty_at(2)
expect marked("2x = 6\nx = 3\n6 = 2x = 6").verdict() == :faulty_at(3)
expect marked("2x = 6\nx = 3\n2(3) = 5 = 6").verdict() == :false_check_at(3)

// A continued line runs on from the ends of the line above, so a slip is still marked once.
expect last_finding("2x = 7 - 3\n\n{each("= 4", "so = 4", "2) = 4")}") == "2x = 7 - 3 = 4 follows"
expect last_finding("x = 9 - 3 - 1\n= 7 - 1\n= 6") == "x = 7 - 1 = 6 follows"
expect last_finding("x < 6/2\n= 3\n= 3.0") == "x < 3 = 3.0 follows"
expect last_finding("x = 2\nCheck: 2(2) = 2 + 2\n\nStep 4: = 5") == "2(2) = 2 + 2 = 5 is false"
expect last_finding("x = 4/2\n=> x = 2") == "x = 2 follows"
expect last_finding("x = 1{"+0".repeat(77)}\n= 1{"+0".repeat(77)}")?.ends_with("follows") == true
expect marked("x = 2\n2(2) = 2 + 2\n= 4\nx = 3").verdict() == :faulty_at(4)

expect last_finding(
  "{each("", "Q1", "x = 4/2\nx +", "x = x + 1\nno solution", "x = 4/2\nCheck:\n")}\n= 2"
) == "unreadable"

expect last_finding("x < 4/2\n{each("=< 2", "= 2 < 3", "Check: = 2", "= 2{"+0".repeat(80)}")}")
  == "unreadable"

test "what's blamed in a continued line is a part of that line" {
  (text, blamed) =
    each(("= 2 + y", "y"), ("= (2", "("), ("= 2 +", ""), ("= 1 < 2", "<"), ("==2", "="))
  :unreadable(reason) = marked("x < 4/2\n{text}").rows[1].finding else panic("it can't be read")
  expect text[reason.span.from..reason.span.to] == blamed
}

// Only the problem's own line can't run on.
expect last_finding("{each("(2x = 6", "2x = 6 = 6")}\nx = 6/2 = 3") == "x = 6/2 = 3 isn't checked"

fn last_finding(homework: Str) -> Text? {
  marked(homework).rows.last().map(row => described(row.finding))
}

expect last_finding(
  "2x = 6\n{each("3 = x", "x < 9", "x = 3\n2x = 6", "x = 3\nno solution")}\n5 = 6"
) == "5 = 6 is false"

expect marked("2x = 6\n{each("x = 1 + 2", "1x = 3", "2x/2 = 3", "y = 3")}\n6 = 6").verdict()
  == :faulty_at(3)

expect marked("2x = 6\nx = 3\n{each("0x = 0", "x = x", "every number")}").verdict() == :faulty_at(3)

expect last_finding("x = 3\n{each("check ", "CHECK:", "Check:\t ", "2) Check: ")}0.1 + 0.2 = 3/10")
  == "0.1 + 0.2 = 3/10 is true"

expect last_finding("x = 3\nCheck{each(": 3 = x", " no solution", ": 1/0 = 1", ": 3", "s 3 = 3")}")
  == "unreadable"

expect last_finding("{each("2x = 6", "x = x\nevery number")}\nCheck: 6 = 6") == "unreadable"

// Only the first mathematics after the word is the problem again, and only if it's typeset the
// same.
expect last_finding("x/2 ≤ 3\nx ≤ 6\nCheck{each(" ", ":\n\n2) ", " it\n?\n")}(X)/2<=3")
  == "(X)/2<=3 is the problem again"

expect last_finding("2x = 6\nx = 3, check: 2x = 6") == "2x = 6 is the problem again"

expect last_finding(
  "2x = 6\nx = 3\n{each("", "Now check:\n", "Check\n6 = 6\n", "Check: x = 3\n", "Check 2x = 6\n")}2x = 6"
) == "2x = 6 follows"

expect last_finding("2x = 6\nx = 3\nCheck: {each("6 = 2x", "2*x = 6", "2x = 6.0", "2x = 6 = 6")}")
  == "unreadable"

// It needs an answer above it, and a problem that can be read.
expect last_finding("{each("4x = 12\n2x = 6", "(4x = 12\n4x = 12\nx = 3")}\nCheck:\n4x = 12")
  == "4x = 12 follows"

// It's no step, and no step runs on from it.
expect marked("x = 3\nCheck: x = 3").verdict() == :not_started
expect marked("2x = 6\nx = 6/2\nCheck: 2x = 6").verdict() == :unfinished
expect last_finding("2x = 6\nx = 4\nCheck: 2x = 6\n2x = 8") == "2x = 8 follows"
expect last_finding("2x = 6\nx = 3\nCheck: 2x = 6\n= 2(3)") == "unreadable"

// A right rounding finishes its problem as an exact answer does, and a wrong one is a fault.
expect marked("{each("3x = 1", "x = 1/3", "3x = 1\nx = 2/6")}\nx ≈ 0.33\nDone").verdict() == :solved
expect marked("3x = 1\nx ≈ 0.33\nx = 1/3").verdict() == :solved
expect marked("3x = 1\nx ≈ 0.33\n6x = 2").verdict() == :unfinished
expect marked("3x = 1\nx ≈ 0.34\nx = 1/3\nx = 1").verdict() == :faulty_at(2)
expect marked("3x < 1\nx ≈ 0.33").verdict() == :faulty_at(2)
expect marked("3x = 1\n?\nx ≈ 0.33").verdict() == :unreadable_at(2)

// It's judged from the last step's ends, and nothing is compared with it.
expect last_finding("x = 0.445\nx ≈ 0.45\nx ≈ 0.5") == "x ≈ 0.5 is false under x = 0.445"
expect last_finding("3x = 1\nx = 2/6 = 1/3\n1 = 1\n?\nx ~ 0") == "x ~ 0 is true under x = 1/3"
expect last_finding("3x = 1\nx ≈ 0.33\nx = 0.33") == "x = 0.33 doesn't follow from 3x = 1"

// A check can go under it, but nothing runs on from it.
expect last_finding("{each("", "(")}3x = 1\nx ≈ 0.33\n3(0.33) = 0.99") == "3(0.33) = 0.99 is true"
expect last_finding("x = 1/3\nx ≈ 0.33\n= 1/3") == "unreadable"
expect last_finding("x = 1/3\n{each("y ≈ 0.33", "≈ 0.33", "Check: x ≈ 0.33")}") == "unreadable"

// A check can go under an answer that can't be read, though that's never called right.
expect last_finding("2x = 4\nx = 2 cm\nCheck: 2x = 4") == "2x = 4 is the problem again"
expect marked("2x = 4\nx = 2 cm\n{each("4 = 4", "4 = 5", "x = 2")}").verdict() == :unreadable_at(2)

// A rounded answer is never the problem.
expect marked("x ≈ 0.33{each("", "\nx ≈ 0.3", "\n3x = 1\nx = 1/3")}").verdict() == :unreadable_at(1)
expect last_finding("(3x = 1\nx ≈ 0.33") == "x ≈ 0.33 isn't checked"
expect marked("(3x = 1\nx ≈ 0.33").verdict() == :unreadable_at(1)

test "the solver is given the exact lines above a wrong rounding" {
  marking = marked("6x = 2\nx ≈ 0.3\n3x = 1\nx ≈ 0.4\nx = 1/3")
  expect marking.sound_lines()?.lines.map(it => it.text) == ["6x = 2", "3x = 1"]
}

test "two slips that cancel are both found, though the answer is right" {
  marking = marked("2x + 1 = 7\n2x = 7 - 1\n2x = -6\nx = 3")
  expect marking.rows.map(row => row.finding is :faulty(_)) == [false, false, true, true]
  expect marking.verdict() == :faulty_at(3)
  expect marking.sound_lines()?.lines.map(it => it.text) == ["2x + 1 = 7", "2x = 7 - 1"]
}

test "any text can be marked" (homework: Text) {
  for marking in markings(homework) { _ = marking.verdict() }
}

const scraps: List<Str> = [
  "x", "x = ", "3x = 1", "1/3", "≈", " ~ ", "-", "0.33", ".", " ", "\n", "\n\n", ", so ", " (", ")",
  "✓", "é", "Check: ", "2. ",
]

test "any jumble of rounded answers can be marked" (choices: List<u8>) {
  homework = choices.map(choice => picked(scraps, choice)).join("")
  for marking in markings(homework) { _ = (marking.verdict(), marking.sound_lines()) }
}

// Lines with their solutions, worked out by hand. Those with none given can't be read.
table Jotting | typed: Str    | solutions: Str? {
  problem     | "2x + 1 < 7"  | "below 3"
  step        | "-2X > -6"    | "below 3"
  answer      | "3 > x"       | "below 3"
  slip        | "2x < 8"      | "below 4"
  unreversed  | "x > 3"       | "above 3"
  remark      | "1 taken off" | none
  unended     | "2x <"        | none
}

// The lines are numbered 2, 4, 6 and so on, so that a number isn't mistaken for an index.
fn pasted(jottings: [Jotting]) -> PastedProblem {
  rows =
    List.filled_by(jottings.size, at => PastedRow { number: 2 * at + 2, text: jottings[at].typed })
  PastedProblem { rows }
}

// The claims take the reader's word for which lines can be read, and this doesn't.
test "each line is marked against the last readable one" (jottings: List<Jotting>) {
  rows = mark(pasted(jottings)).rows
  for index, own in jottings {
    expected: Text = match jottings[..index].last_where(it => it.solutions is not none) {
      _ if own.solutions is none => "unreadable"
      none if jottings[..index].has(:unended) => "{own.typed} isn't checked"
      none => "{own.typed} is the problem"
      some(above) if above.solutions == own.solutions => "{own.typed} follows"
      some(above) => "{own.typed} doesn't follow from {above.typed}"
    }

    expect described(rows[index].finding) == expected
  }
}

// What's added to a problem's line, so that it can't be read.
table Typo    | before: Str | after: Str {
  unclosed    | "("         | ""
  unopened    | ""          | ")"
  power       | ""          | "^2"
  chained     | ""          | " = 1"
  worded      | "Work out " | ""
  two_letters | "z + "      | ""
}

data Exercise {
  opening: Break,
  question: Question,
  typo: Typo?,
  remarks: List<Remark>,
  has_slip: Bool,
}

fn write_exercise(edit sheet: Sheet, exercise: Exercise) {
  (lines, typo) = (exercise.question.lines(), exercise.typo)
  sheet.begin_problem()
  sheet.write(
    "{typo?.before else ""}{lines[0]}{typo?.after else ""}",
    prefix: exercise.opening.typed(),
  )
  for remark in exercise.remarks.filter(it => it != :other_letter) { sheet.write_remark(remark) }
  sheet.write(lines[1])
  if exercise.has_slip { sheet.write("2{exercise.question.letter.name} = 1") }
  for line in lines[2..] { sheet.write(line) }
}

test "a problem is only judged if its own line can be read, and never by another's lines" (
  homework: List<Exercise>,
) {
  var sheet = Sheet()
  for exercise in homework { write_exercise(edit sheet, exercise) }
  expect split_problems(sheet.text) == sheet.problems
  for index, exercise in homework {
    lines = sheet.problems[index].rows
    remarks = exercise.remarks.filter(it => it != :other_letter)
    expected: Verdict = match exercise.typo {
      some(_) => :unreadable_at(lines[0].number)
      none if exercise.has_slip => :faulty_at(lines[lines.size - 3].number)
      none if remarks.find_where(it => it != :words) is some(at) =>
        :unreadable_at(lines[at + 1].number)
      none => :solved
    }

    marking = mark(sheet.problems[index])
    expect marking.verdict() == expected
    expect (marking.sound_lines() is not none) == (exercise.typo is none)
    expect marking.rows.any(row => row.finding is :problem(_)) == (exercise.typo is none)
  }
}
