import ../algebra/fraction { whole }
import ./helpers { markings, reports, reports_without }
import ./homework { Row }
import ./sheets { Break, Question, Small }
import ./writing { Writing }

// They're all in x, so that they can be read in any problem.
const answers: List<Writing> = [:answer, :unreduced, :bound, :run_on_answer]

const non_answers: List<Writing> = [
  :problem, :slip, :unclosed, :words, :no_sign, :in_words, :two_letters, :false_sum, :unadded,
]

table Lead       | typed: Str {
  bare           | ""
  word           | "Check: "
  word_above     | "check\n"
  label          | "Step 4: "
  label_and_word | "Step 4: Check "
  both_above     | "Step 4: Check:\n"
}

data Sum { lead: Lead, first: Small, second: Small, relation: Relation, total: Small }

fn Sum.typed(self) -> Text {
  "{@lead.typed}2({@first}) - {@second} {@relation.symbol} {@total}\n"
}

test "a check shows what its sides come to, and is true just when they're so related" (sum: Sum) {
  rows = markings("x = 2\n{sum.typed()}")[0].rows
  left = 2 * sum.first - sum.second
  is_true = match sum.relation {
    :equal => left == sum.total
    :less => left < sum.total
    :at_most => left <= sum.total
    :greater => left > sum.total
    :at_least => left >= sum.total
  }

  expect rows[1].finding is :check(check)
    and check.links is [link]
    and (link.left, link.right, check.is_true()) == (whole(left), whole(sum.total), is_true)
}

data Entry { opening: Break?, writing: Writing, checks: List<Sum> }

fn Entry.line(self) -> Writing { @writing.among(answers + non_answers) }

fn Entry.typed(self) -> Text { "{@opening?.typed() else ""}{@line().typed}\n" }

test "adding checks straight under an answer never changes another line's mark" (
  entries: List<Entry>,
) {
  var plain = "", checked = "", added = List<Int>()
  for entry in entries {
    line = entry.typed()
    plain.add(line)
    checked.add(line)
    if not answers.has(entry.line()) { continue }
    answer_number = checked.lines().size
    for sum in entry.checks { checked.add(sum.typed()) }
    for number in answer_number + 1..=checked.lines().size { added.push(number) }
  }

  expect reports_without(checked, row => added.has(row.source.number)) == reports(plain)
}

// How the problem is led up to, and the ways to type it that don't change how it's typeset.
table Word | typed: Str {
  in_front | "check "
  noted    | "Check by putting it in: "
  labeled  | "Step 4: Check: "
  above    | "Check:\n"
  far      | "CHECK ✓\n\nPut it in\n"
  wordy    | "Check my answer\n"
  numbered | "4. Check\n"
}

fn respelled(problem: Str, choice: u8) -> Text {
  match choice % 4 {
    0 => problem
    1 => problem.replace(" ", "")
    2 => problem.upper_ascii().replace("-", "−")
    else => problem.replace("(", "[").replace(")", "]") + " ✓"
  }
}

fn typed(entries: [Entry]) -> Text {
  entries.map(entry => entry.typed() + entry.checks.map(sum => sum.typed()).join("")).join("")
}

// The problem that a check at the end of this homework would be in, if one can go there.
fn checked_problem(homework: Str) -> Text? {
  rows = (try markings("{homework}0 = 0").last()).rows
  if rows[rows.size - 1].finding is not :check(_) { return none }
  (try rows.first_where(row => row.finding is :problem(_))).source.text
}

fn is_again(row: Row) -> Bool { row.finding is :problem_again(_) }

test "writing the problem out once in a check changes no other mark, and no heading" (
  question: Question,
  above: List<Entry>,
  gap: Bool,
  word: Word,
  spelling: u8,
  runs_on: Bool,
  below: List<Entry>,
) {
  set_time_limit(120s)
  opening = Question { ..question, letter: :x }.lines()
  front = "{opening[0]}\nx = 2\n{typed(above)}{if gap { "\n" } else { "" }}{word.typed}"
  problem = checked_problem(front) else return
  written = "{front}{respelled(problem, spelling)}"
  number = written.lines().size

  // The word stands in for the line, so that those below keep their numbers.
  back = "{if runs_on { "= 1 + 1\n" } else { "" }}{typed(below)}"
  checked = "{written}\n{back}"
  plain = "{front[..(front.find_last('\n') else 0)]}\nCheck ✓\n{back}"
  if markings(plain).any(marking => marking.rows.any(is_again)) { return }

  expect reports_without(checked, row => row.source.number == number)
    == reports_without(plain, row => row.source.number == number)
  expect markings(checked).map(it => it.verdict()) == markings(plain).map(it => it.verdict())
  for marking in markings(checked) {
    has_problem = marking.rows.any(row => row.finding is :problem(_))
    for row in marking.rows {
      expect is_again(row) == (row.source.number == number and has_problem)
    }
  }
}
