import ../algebra/relation { Relation }
import ../method/problems { Digit, Divisor, Problem }
import ../reading/reader { read_line }

fn fault_in(before: Str, after: Str) -> Fault? {
  find_fault(read_line(before, 'x'), read_line(after, 'x'))
}

test "the model agrees with each counterexample" (before: Problem, after: Problem) {
  set_time_limit(120s)
  found = fault_in(before.typed(), after.typed()) else return
  x = found.counterexample
  expect before.is_true_at(x) != after.is_true_at(x)
  expect trial(found.after, x).ends_with("which is {after.is_true_at(x)}")
  expect not found.hint().advice.is_empty()
}

test "a planted sign slip is called one" (a: Divisor, b: Divisor, c: Digit, relation: Relation) {
  sign = relation.symbol
  (before, after) = each(
    ("{a}x + {b} {sign} {c}", "{a}x {sign} {c + b}"),
    ("{c} - {a}(x + {b}) {sign} 1", "{c} - {a}x + {a * b} {sign} 1"),
  )

  expect fault_in(before, after)?.hint().title == "Likely sign slip"
}
