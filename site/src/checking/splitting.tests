import ../picking { picked }
import ../algebra/relation { Relation }
import ./helpers { markings, outline }
import ./sheets { Break, Label, Question, Remark, Sheet, Small }
import ./writing { Writing }

expect outline(" \n\n") == ""
expect outline("1) 2x=4\r\n2. x=4/2\r\nStep 3: so x=2.") == "1:2x=4 2:x=4/2 3:x=2"
expect outline("Solve 1.5x=3\n⇒ x=2") == "1:1.5x=3 2:x=2"
expect outline("(2)(q+1)=4\nq+1=2\n- q=-1") == "1:(2)(q+1)=4 2:q+1=2 3:- q=-1"
expect outline("Q1. 2x=4\nQuestion 2\n3y=3\n---\n4z=4") == "1:2x=4 | 3:3y=3 | 5:4z=4"

expect outline("a) 2x=4\n2=x\nb) x+1=x\nno solution\n\n3x=3")
  == "1:2x=4 2:2=x | 3:x+1=x 4:no solution | 6:3x=3"

// Double spacing doesn't split a problem, even between two tries at its answer.
expect outline("3x+1=2\n\n3x=3\n\nx=1/3\n\nx=0.33") == "1:3x+1=2 3:3x=3 5:x=1/3 7:x=0.33"
expect outline("x+1=5/2\n\nx=5/2-1\n\n2x=4") == "1:x+1=5/2 3:x=5/2-1 5:2x=4"

expect outline("(a) 2x=4\n\u{a0}\n2.\u{a0}x=2") == "1:2x=4 3:x=2"
expect outline("(a) + a = 4") == "1:(a) + a = 4"

// A word processor's spaces are spaces too, and those with no width are nothing at all.
expect outline("1.\u{2003}2x=4\nx=2\n2.\u{2003}3x=9") == "1:2x=4 2:x=2 | 3:3x=9"
expect outline(each("Question 3\u{2003}x=4", "Q1.2\u{2003}x=4")) == "1:x=4"
expect outline("2x=4\nx=2\n\u{200b}\n1.\u{200b}5x=9") == "1:2x=4 2:x=2 | 4:1.5x=9"

expect outline("2x=4\nx=2\n\n2n+3=7") == "1:2x=4 2:x=2 | 4:2n+3=7"

expect outline("2(x+2)=2x\nno solution\ntake 3\n\n2x+3=7")
  == "1:2(x+2)=2x 2:no solution 3:[take 3] | 5:2x+3=7"

expect outline("(b) 2(x+2)=2x\n2x+4=2x\n2) Find y\n4-2y<0")
  == "1:2(x+2)=2x 2:2x+4=2x | 3:[Find y] 4:4-2y<0"

// An answer in the wrong letter ends a problem only as its last line, apart from notes.
expect outline("3y=9\nx=3\n\n2x=8") == "1:3y=9 2:x=3 | 4:2x=8"
expect outline("3y=9\nx=3\nno\n\n2y=8") == "1:3y=9 2:x=3 3:[no] | 5:2y=8"
expect outline("3y=9\nx=3\n?\n\n2y=8") == "1:3y=9 2:x=3 3:? 5:2y=8"
expect outline("3y=9\n\nx=3\n\n?\n\n2y=8") == "1:3y=9 3:x=3 5:? 7:2y=8"

// Words between the gap and the next problem don't make that a step.
expect outline("2x=4\nx=2\n\nFind x\n3x=9\nx=3") == "1:2x=4 2:x=2 4:[Find x] | 5:3x=9 6:x=3"

expect outline("1. 2x=4\nx=2\n2. Check it") == "1:2x=4 2:x=2 | 3:Check it"

// "Check" by itself gets no row, and is neither a gap nor the end of one.
expect outline("1. 2x=4\nx=2\n2. Check") == "1:2x=4 2:x=2"
expect outline("2x=4\nx=2\n{each("Check", "CHECK:", "check.")}\n2x=5") == "1:2x=4 2:x=2 4:2x=5"
expect outline("2x=4\nx=2\n\nCheck:\n3x=9") == "1:2x=4 2:x=2 | 5:3x=9"

// A gap on either side of a check ends the problem.
expect outline("2x=4\nx=2\n\n4=4\n3x=9") == "1:2x=4 2:x=2 4:4=4 | 5:3x=9"
expect outline("x=2\n2x=4\nCheck 4=4\nyes\n\n3x=9") == "1:x=2 2:2x=4 3:Check 4=4 4:[yes] | 6:3x=9"

// The problem written again stays, unless it's a question's. It neither ends nor reopens a problem.
expect outline("2x=4\nx=2\n\nCheck\n{each("", "2. ")}2x=4\n3x=9") == "1:2x=4 2:x=2 5:2x=4 | 6:3x=9"

expect outline("1. 2x=4\nx=2\nCheck\n2. 2x=4") == "1:2x=4 2:x=2 | 4:2x=4"
expect outline("x=2\n2x=4\nCheck x=2\n\n3x=9") == "1:x=2 2:2x=4 3:Check x=2 5:3x=9"
expect outline("x=2\n2x=4\ny=2\nCheck x=2\n\n3x=9") == "1:x=2 2:2x=4 3:y=2 4:Check x=2 | 6:3x=9"

// Nor does it keep a mistyped problem from its working.
expect outline("2x=4\nx=2\n\n(3x=9\nCheck\n2x=4\n\n3x=9") == "1:2x=4 2:x=2 | 4:(3x=9 6:2x=4 8:3x=9"

expect split_problems("2x=4\nx=2\n\n(3x=9\nCheck\n2x=4\n\n3x=9").map(it => it.stranded) == [[], [1]]

// A check among numbered steps doesn't hide the next one.
expect outline("1) 2x=6\n2) x=6/2\n6=6\n3) x=4") == "1:2x=6 2:x=6/2 3:6=6 4:x=4"
expect outline("2x=6\nx=6/2\nStep 3: 6=6\n2x=8") == "1:2x=6 2:x=6/2 3:6=6 4:2x=8"

// After a break, the first mistyped line and all below it go with the next problem.
expect outline("x=2\n\nNext\n(3x=9\nhm\n\n3x=\nStep 1: 3x=9")
  == "1:x=2 3:[Next] | 4:(3x=9 5:[hm] 7:3x= 8:3x=9"

expect outline("x=2\n2. (3x=9\n3x=9\n3. 4x=8") == "1:x=2 | 2:(3x=9 3:3x=9 | 4:4x=8"
expect outline("x=2\n\n(3y=9\ny=3\n\n4x=8") == "1:x=2 | 3:(3y=9 4:y=3 | 6:4x=8"
expect outline("x=2\n\n(3x=9\n9=9\n3x=9") == "1:x=2 | 3:(3x=9 4:9=9 5:3x=9"

// It stays if no problem follows, or if the one that does has its own number or heading.
expect outline("x=2\n\n(3x=9") == "1:x=2 3:(3x=9"
expect outline("x=2\n\n(3x=9\nX=3\n\n4x=8") == "1:x=2 3:(3x=9 4:X=3 | 6:4x=8"

expect outline("x=2\n\n(3x=9\n{each("\n2. ", "\n(2) ", "b)\n", "Q2\n", "---\n")}4x=8")
  == "1:x=2 3:(3x=9 | 5:4x=8"

expect outline("x=2\n\n(3x=9\n2. Find x\n4x=8") == "1:x=2 3:(3x=9 4:[Find x] | 5:4x=8"

// So do a line above the break, an answer in the wrong letter, and the lines of a check.
expect outline("x=2\n(3x=9\n\n4x=8") == "1:x=2 2:(3x=9 | 4:4x=8"
expect outline("x=4/2\n\ny=2\n\n4x=8") == "1:x=4/2 3:y=2 | 5:4x=8"
expect outline("x=2\n\nCheck x=2\n4x=8") == "1:x=2 3:Check x=2 | 4:4x=8"
expect outline("x=2\n\nCheck 2=x\n4x=8") == "1:x=2 3:Check 2=x | 4:4x=8"
expect outline("x=2\n\n1<2<3\n2=2\n2=2!\n\n4x=8") == "1:x=2 3:1<2<3 4:2=2 5:2=2! | 7:4x=8"
expect outline("x=2\n\n2=2=2\n2=2\n2=2!\n\n4x=8") == "1:x=2 3:2=2=2 4:2=2 5:2=2! | 7:4x=8"

// A run-on line counts as its ends, unless it's the problem's own.
expect outline("2x=4\n\nx=4/2=2\n\n3x=9") == "1:2x=4 3:x=4/2=2 | 5:3x=9"
expect outline("2x=4\n\nx=2=1+1\n\n3x=9") == "1:2x=4 3:x=2=1+1 5:3x=9"
expect outline("2x=4\nx=2\n\nx=4/2=2\n\n3x=9=9") == "1:2x=4 2:x=2 4:x=4/2=2 | 6:3x=9=9"
expect outline("2x=4\ny=4/2=2\n\n3x=9") == "1:2x=4 2:y=4/2=2 | 4:3x=9"
expect outline("7=2x+3=7\n\n2x=4") == "1:7=2x+3=7 3:2x=4"

// A line that starts with = never starts a problem, and counts as its ends if it can be read.
expect outline("2x=4\nx=4/2+0\n{each("\n", "2.\n", "Step 3:\n")}=2\n\n3x=9")
  == "1:2x=4 2:x=4/2+0 4:=2 | 6:3x=9"

expect outline("2x=4\nx=2\n\n=1+1\n\n3x=9") == "1:2x=4 2:x=2 4:=1+1 6:3x=9"
expect outline("x=2\n\n=2+\n3x=9") == "1:x=2 3:=2+ | 4:3x=9"

// It's an unnumbered step under a question, but shares the number of a step.
expect outline("1. 2x=7-3\n=4\n2. 3x=9") == "1:2x=7-3 2:=4 | 3:3x=9"
expect outline("1. 2x+3=7\n2. 2x=7-3\n=4\n3. x=3") == "1:2x+3=7 2:2x=7-3 3:=4 4:x=3"

// So it is with a later part of a line.
expect outline("1. 4x=8 => 2x=4\n2. 3x=9") == "1:4x=8 1:2x=4 | 2:3x=9"
expect outline("1. 2x+3=7\n2. 2x=7-3, 2x=4\n3. x=3") == "1:2x+3=7 2:2x=7-3 2:2x=4 3:x=3"

// A number that counts questions starts one, whatever it's on.
expect outline("1. 4x=8\n2x=4\n2. =9\n3x=9") == "1:4x=8 2:2x=4 | 3:=9 4:3x=9"

// A question's number still counts under a title, after a heading, or on words that lead up to it.
expect outline("Page 7\n1. 2x=4\nx=4/2+0\n2. 3x=9") == "1:[Page 7] 2:2x=4 3:x=4/2+0 | 4:3x=9"
expect outline("Q1 a) 4x=8\n2x=4\nb) 3x=9") == "1:4x=8 2:2x=4 | 3:3x=9"
expect outline("1. Find x\n4x=8\n2x=4\n2. 3x=9") == "1:[Find x] 2:4x=8 3:2x=4 | 4:3x=9"

expect outline("1. x=x+1\na) no solution\nx-x=1\n2. 3x=9")
  == "1:x=x+1 2:no solution 3:x-x=1 | 4:3x=9"

// With no readable, unnumbered step under the problem, the numbers may be counting steps.
expect outline("1. 4x=8\n2. 3x=9\nx=3") == "1:4x=8 2:3x=9 3:x=3"
expect outline("1. 4x=8\n2y=4\n2. 3x=9") == "1:4x=8 2:2y=4 3:3x=9"
expect outline("1. Find x\n4x=8\n2. 3x=9") == "1:[Find x] 2:4x=8 3:3x=9"

// Only a number on the problem will do, and neither a step's label nor a heading is one.
expect outline("4x=8\n1. 2x=4\n2x=2+2\n2. 3x=9") == "1:4x=8 2:2x=4 3:2x=2+2 4:3x=9"
expect outline("Step 1: 4x=8\n2x=4\n2. 3x=9") == "1:4x=8 2:2x=4 3:3x=9"
expect outline("1. 4x=8\n2x=4\nStep 2: 3x=9") == "1:4x=8 2:2x=4 3:3x=9"
expect outline("Q1. 4x=8\n2x=4\n2. 3x=9") == "1:4x=8 2:2x=4 3:3x=9"

// A number on a note numbers the next line, as it would alone.
expect outline("2x=4\nx=2\nb. Next\n\n4x=8\n2x=4\nc. 3x=9")
  == "1:2x=4 2:x=2 3:[Next] | 5:4x=8 6:2x=4 | 7:3x=9"

// A number that stands alone numbers just one line, and a line that only looks like one is kept.
expect outline("1.\n2)\n(c)") == ""
expect outline("Q1 a)\n4x=8\n2x=4\nb)\nc)\n3x=9") == "2:4x=8 3:2x=4 | 6:3x=9"
expect outline("1.\nQ2\n4x=8\n2x=4\n3. 3x=9") == "3:4x=8 4:2x=4 5:3x=9"
expect outline("Step 1:\n4x=8\n2x=4\n2.\n3x=9") == "2:4x=8 3:2x=4 5:3x=9"
expect outline("2x=4\n2\n2.5\nAnswer: 2.\n(2)\n(2.5)") == "1:2x=4 2:2 3:2.5 4:2 6:(2.5)"

// A rounded answer ends a problem as an exact one does, right or wrong, and never starts one.
expect outline("3x=1\nx≈0.4\n?\n{each("\n", "2.\n")}2x=8") == "1:3x=1 2:x≈0.4 3:? | 5:2x=8"
expect outline("x=1/3\n\nx≈0.3\n\nx=2/6") == "1:x=1/3 3:x≈0.3 5:x=2/6"
expect outline("3x=1\nx≈0.3\n6x=2\n\n2x=8") == "1:3x=1 2:x≈0.3 3:6x=2 5:2x=8"
expect outline("3x=1\n2x≈0.7\n\n2x=8") == "1:3x=1 2:2x≈0.7 4:2x=8"
expect outline("3x=1\ny≈0.3\n\n2x=8") == "1:3x=1 2:y≈0.3 | 4:2x=8"
expect line_numbers("1. 3y=1\n2. x{each("=", "≈")}2\n6y=2\n3. 2y=8") == [[1, 2, 3], [4]]
expect outline("x≈0.3\n\n2x=8") == "1:x≈0.3 3:2x=8"
expect outline("(3x=1\nx≈0.3\n\n2x=8") == "1:(3x=1 2:x≈0.3 | 4:2x=8"
expect outline("x=2\n\n(3y=1\ny≈0.3") == "1:x=2 | 3:(3y=1 4:y≈0.3"

// So does an unreadable line that starts with the letter of a readable problem, and then a sign.
expect outline("2x=4\n\nx=4/2\n\nx=2cm\n\n2x=8") == "1:2x=4 3:x=4/2 5:x=2cm | 7:2x=8"
expect outline("2x=4\nx=2(x\n\n2x=8") == "1:2x=4 2:x=2(x | 4:2x=8"
expect outline("2x=4\nx=2cm\n4x=8\n\n2x=8") == "1:2x=4 2:x=2cm 3:4x=8 5:2x=8"
expect line_numbers("2x=4\n{each("y=2cm", "2cm=x", "2x=4cm", "x≠2", "x 2")}\n\n2x=8") == [[1, 2, 4]]
expect outline("(2x=4\n2x=4\nx=2cm\n\n2x=8") == "1:(2x=4 2:2x=4 3:x=2cm 5:2x=8"

// But a mistyped problem that starts that way is still kept with its working.
expect outline("x=2\n\nx=2(X+3\n\nx=2x+6") == "1:x=2 | 3:x=2(X+3 5:x=2x+6"

data Answered { opening: Break, question: Question, remarks: List<(Break?, Remark)> }

fn is_check(remark: Remark, under: Question) -> Bool {
  remark == :substitution and under.kind != :impossible
}

// How many of the remarks below a break go with the next problem. A chain passes for its own line.
fn mistyped_count(remarks: [Remark]) -> Int {
  remarks.size - (remarks.find(:chain) else remarks.size)
}

test "a break after an answer starts a problem, whatever remarks come between" (
  homework: List<Answered>,
) {
  var has_numbered_questions = homework.any(answered => answered.opening is :numbered(_))
  var sheet = Sheet(), after_break = List<Remark>(), is_break_numbered = false
  for answered in homework {
    lines = answered.question.lines()
    lines_back = if answered.opening is :numbered(_) { 0 } else { mistyped_count(after_break) }

    // A number waits past notes, so with nothing else between, it's the next problem's.
    between = after_break[..after_break.size - lines_back]
    if is_break_numbered and not after_break.is_empty() and between.all(it => it == :words) {
      has_numbered_questions = true
    }

    sheet.begin_problem(lines_back: lines_back)
    after_break = []
    sheet.write(lines[0], prefix: answered.opening.typed())
    for step in lines[1..] { sheet.write(step) }
    for index, (above, remark) in answered.remarks {
      would_start_problem = answered.remarks[index..].any(later => later.1 is :other_letter)
        or (has_numbered_questions and above is some(:numbered(_)))
      opening = if would_start_problem { none } else { above }
      sheet.write_remark(remark, prefix: opening?.typed() else "")
      if is_check(remark, answered.question) {
        after_break = []
      } else if opening is some(kind) and (after_break.is_empty() or kind is :numbered(_)) {
        after_break = [remark]
        is_break_numbered = kind is :numbered(_)
      } else if not after_break.is_empty() {
        after_break.push(remark)
      }
    }
  }

  expect split_problems(sheet.text) == sheet.problems
}

test "a break after an answer holds until a line can be read, and no longer" (
  first: Question,
  opening: Break,
  remarks: List<Remark>,
  second: Question,
  is_answer_repeated: Bool,
) {
  var sheet = Sheet(), prefix = opening.typed()
  sheet.begin_problem()
  for line in first.lines() { sheet.write(line) }
  asides = remarks.filter(it => it != :other_letter)
  for remark in asides {
    // A label on a check isn't a break, so it's kept for the next line.
    is_break = not is_check(remark, first) or prefix.ends_with("\n")
    sheet.write_remark(remark, prefix: if is_break { replace(edit prefix, "") } else { "" })
  }

  if is_answer_repeated {
    sheet.write(first.lines()[3], prefix: prefix)
    sheet.write(first.lines()[2])
  } else {
    sheet.begin_problem(lines_back: mistyped_count(asides))
    for line in second.lines() { sheet.write(line, prefix: replace(edit prefix, "")) }
  }

  expect split_problems(sheet.text) == sheet.problems
}

const wide_spaces: List<Str> = ["\u{a0}", "\u{2002}", "\u{2003}", "\u{2009}", "\u{202f}"]
const unseen_spaces: List<Str> = ["\u{200b}", "\u{feff}"]

type Wording = plain | unreadable | under_words | isolated
type StepCount = Int where 1 <= it <= 3

data Attempt {
  label: Label,
  wording: Wording,
  question: Question,
  step_count: StepCount,
  is_double_spaced: Bool,
  has_step_labels: Bool,
  remarks: List<Remark>,
  second_try: Question?,
}

fn write_attempt(edit sheet: Sheet, attempt: Attempt) {
  lines = attempt.question.lines()
  opening: Text = match attempt.wording {
    :plain => lines[0]
    :unreadable => "Work out {lines[0]}"
    :under_words => "Find the number"
    :isolated => "{attempt.question.letter.name} = 3 + 4"
  }

  sheet.begin_problem()
  if attempt.wording is :under_words {
    sheet.write_note(opening, prefix: attempt.label.typed())
    sheet.write(lines[0])
  } else {
    sheet.write(opening, prefix: attempt.label.typed())
  }

  gap = if attempt.is_double_spaced { "\n" } else { "" }
  for index in 1..=attempt.step_count {
    label = if attempt.has_step_labels { "Step {index}: " } else { "" }
    sheet.write(lines[index], prefix: "{gap}{label}")
    for remark in attempt.remarks { sheet.write_remark(remark) }
  }

  // Working that goes on after the answer and a gap is a problem of its own.
  if attempt.step_count == 3 and attempt.second_try is some(again) {
    sheet.begin_problem()
    sheet.write(again.lines()[0], prefix: "\n")
  }
}

test "a numbered question with an unnumbered step keeps its lines, alone or among others" (
  homework: List<Attempt>,
) {
  var sheet = Sheet()
  for attempt in homework { write_attempt(edit sheet, attempt) }
  expect split_problems(sheet.text) == sheet.problems
}

test "homework that looks the same is split the same" (homework: List<Attempt>, choice: u8) {
  var sheet = Sheet()
  for attempt in homework { write_attempt(edit sheet, attempt) }
  wide = picked(wide_spaces, choice)
  unseen = picked(unseen_spaces, choice)
  pasted = sheet.text.replace(" ", "{unseen}{wide}").replace("\n", "{unseen}\n{wide}")
  expect split_problems(pasted) == sheet.problems
}

// A step that started a problem of its own would never be marked, so a fault in it would be hidden.
test "numbering or spacing every step never splits a problem, whatever the steps say" (
  question: Question,
  style: Break,
  is_problem_set_off: Bool,
  is_double_spaced: Bool,
  steps: List<(Remark?, Bool, Question)>,
) {
  prefix = "{if is_double_spaced { "\n" } else { "" }}{style.typed()}"
  var sheet = Sheet()
  sheet.begin_problem()
  sheet.write(question.lines()[0], prefix: if is_problem_set_off { prefix } else { "" })
  for (remark, is_under_words, other) in steps {
    if remark is some(aside) { sheet.write_remark(aside) }
    if is_under_words { sheet.write_remark(:words, prefix: prefix) }
    step = Question { ..other, letter: question.letter }.lines()[2]
    sheet.write(step, prefix: if is_under_words { "" } else { prefix })
  }

  sheet.write(question.lines()[3], prefix: prefix)
  expect split_problems(sheet.text) == sheet.problems
}

test "a break doesn't split a problem while anything is still being done to the unknown" (
  factor: Small,
  relation: Relation,
  style: Break,
  is_on_the_left: Bool,
) {
  for form in [
    "nx/n", "(-nx)/(-n)", "n(x/n)", "x/n * n", "(1/n)(nx)", "-x/-1", "-(-x)", "x + n - n",
  ] {
    side = form.replace("n", "{factor}")
    var sheet = Sheet()
    sheet.begin_problem()
    sheet.write("3x = 12")
    sheet.write(
      if is_on_the_left { "{side} {relation.symbol} 4" } else { "4 {relation.symbol} {side}" },
      prefix: style.typed(),
    )
    sheet.write("3x = 4", prefix: style.typed())
    expect split_problems(sheet.text) == sheet.problems
  }
}

test "a problem after a numbered question can number its steps" {
  opening = each("\n", "---\n", "\n2. ")
  (first, second) = each(
    ("1.", "2."),
    ("1)", "2)"),
    ("(1)", "(2)"),
    ("a)", "b)"),
    ("(a)", "(b)"),
    ("a.", "b."),
    ("1a)", "1b)"),
    ("A)", "B)"),
    ("(i)", "(ii)"),
    ("1(a)", "1(b)"),
    ("1. (i)", "1. (ii)"),
  )
  expect outline("1. 2x=4\nx=2\n{opening}3x+1=10\n{first} 3x=11\n{second} x=11/3")
    == "1:2x=4 2:x=2 | 4:3x+1=10 5:3x=11 6:x=11/3"
}

// Answers come twice as often as the rest, since they're what the tests below write another way.
const around_answers: List<Writing> = [
  :thirds, :thirds_in_y, :unclosed_thirds, :unclosed_in_y, :unadded_three, :true_sum, :true_check,
  :words, :question_mark, :answer, :answer, :other_letter,
]

fn line_numbers(homework: Str) -> List<List<Int>> {
  split_problems(homework).map(problem => problem.rows.map(row => row.number))
}

test "homework is split the same whether its answers are rounded or exact" (
  lines: List<(Break?, u8)>,
) {
  var exact = "3x = 1\n", rounded = "3x = 1\n"
  for (opening, choice) in lines {
    writing = picked(around_answers, choice)
    line = "{opening?.typed() else ""}{writing.typed}\n"
    exact.add(line)

    // Only an exact answer can be the first readable line of a problem, and so set its letter.
    is_first = markings(exact).last()?.rows.last()?.finding is some(:problem(_) | :not_checked(_))
    can_round = writing is :answer | :other_letter and not is_first
    rounded.add(if can_round { line.replace(" = ", " ≈ ") } else { line })
  }

  expect line_numbers(rounded) == line_numbers(exact)
}

const unreadable_answers: List<Str> = [
  "x = 2 cm", "X=2!", "x > 2/3 ≈ 0.67", "x ≤ (2", "x <= 2 or x = 3", "x ≈ 1/3", "x~", "x ⩾ 2 boxes",
]

// Which of each problem's lines are checks.
fn checks(homework: Str) -> List<List<Bool>> {
  markings(homework).map(marking => marking.rows.map(row => row.finding is :check(_)))
}

test "under a readable problem, it makes no odds to other lines whether an answer can be read" (
  lines: List<(Break?, u8, u8)>,
) {
  var exact = "3x = 1\n", unreadable = "3x = 1\n"
  for (opening, choice, spelling) in lines {
    (front, writing) = (opening?.typed() else "", picked(around_answers, choice))
    line = writing.typed
    exact.add("{front}{line}\n")
    rows = markings(exact).last()?.rows else []
    is_answer = writing == :answer
      and rows.any(row => row.finding is :problem(_))
      and rows[rows.size - 1].finding is :follows(_) | :faulty(_)
    answer = picked(unreadable_answers, spelling)
    unreadable.add("{front}{if is_answer { answer } else { line }}\n")
  }

  expect line_numbers(unreadable) == line_numbers(exact)
  expect checks(unreadable) == checks(exact)
}
