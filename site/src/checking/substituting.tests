import ../algebra/fraction { whole }
import ./homework { described, mark }
import ./pasted { split_problems }
import ./sheets { Break, Small }

// All the answers are in x, so that they can be read in any problem.
table Writing | typed: Str            | is_answer: Bool {
  problem     | "2x + 3 = 7"          | false
  slip        | "2x = 10"             | false
  mistyped    | "2(x + 3 = 7"         | false
  words       | "Find x"              | false
  no_sign     | "2x + 3"              | false
  in_words    | "no solution"         | false
  other       | "y = 2 = z"           | false
  letterless  | "0 = 5"               | false
  unadded     | "x = 1 + 1"           | false
  answer      | "x = 2"               | true
  unreduced   | "4/2 = X"             | true
  bound       | "x > -3"              | true
  run_on      | "2x = 4\nx = 4/2 = 2" | true  // By itself, it could be a mistyped problem.
}

table Lead       | typed: Str {
  bare           | ""
  word           | "Check: "
  word_above     | "check\n"
  label          | "Step 4: "
  label_and_word | "Step 4: Check "
  both_above     | "Step 4: Check:\n"
}

data Sum { lead: Lead, first: Small, second: Small, relation: Relation, total: Small }

fn Sum.typed(self) -> Text {
  "{@lead.typed}2({@first}) - {@second} {@relation.symbol} {@total}\n"
}

test "a check shows what its sides come to, and is true just when they're so related" (sum: Sum) {
  rows = mark(split_problems("x = 2\n{sum.typed()}")[0]).rows
  left = 2 * sum.first - sum.second
  is_true = match sum.relation {
    :equal => left == sum.total
    :less => left < sum.total
    :at_most => left <= sum.total
    :greater => left > sum.total
    :at_least => left >= sum.total
  }

  expect rows[1].finding is :check(check)
    and check.links is [link]
    and (link.left, link.right, check.is_true()) == (whole(left), whole(sum.total), is_true)
}

data Entry { opening: Break?, writing: Writing, checks: List<Sum> }

// What's said of each problem's lines, apart from the given ones, and what its solver is handed.
fn reports(homework: Str, left_out: [Int]) -> List<(List<Text>, List<Text>?)> {
  split_problems(homework).map(lines => {
    marking = mark(lines)
    rows = marking.rows.filter(row => not left_out.has(row.source.number))
    (rows.map(row => described(row.finding)), marking.sound_lines()?.lines.map(it => it.text))
  })
}

test "adding checks straight under an answer never changes another line's mark" (
  entries: List<Entry>,
) {
  var plain = "", checked = "", added = List<Int>()
  for entry in entries {
    line = "{entry.opening?.typed() else ""}{entry.writing.typed}\n"
    plain.add(line)
    checked.add(line)
    if not entry.writing.is_answer { continue }
    answer_number = checked.lines().size
    for sum in entry.checks { checked.add(sum.typed()) }
    for number in answer_number + 1..=checked.lines().size { added.push(number) }
  }

  expect reports(checked, added) == reports(plain, [])
}
