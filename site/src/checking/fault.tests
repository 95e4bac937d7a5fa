import ../algebra/fraction { whole }
import ../algebra/relation { Relation }
import ../algebra/rounding { Rounding }
import ../method/problems { Digit, Divisor, Problem }
import ../reading/reader { read_line, read_rounded, read_step }

fn fault_in(before: Str, after: Str) -> Fault? {
  find_fault(read_line(before, 'x'), Written(read_line(after, 'x')))
}

fn run_on_fault(before: Str, after: Str) -> Fault? {
  find_fault(read_line(before, 'x'), read_step(after, 'x'))
}

test "the model agrees with each counterexample" (before: Problem, after: Problem) {
  set_time_limit(120s)
  found = fault_in(before.typed(), after.typed()) else return
  x = found.counterexample
  expect before.is_true_at(x) != after.is_true_at(x)
  expect trial(found.after.links, x).ends_with("which is {after.is_true_at(x)}")
  expect not found.hint().advice.is_empty()
}

test "a planted sign slip is called one" (a: Divisor, b: Divisor, c: Digit, relation: Relation) {
  sign = relation.symbol
  (before, after) = each(
    ("{a}x + {b} {sign} {c}", "{a}x {sign} {c + b}"),
    ("{c} - {a}(x + {b}) {sign} 1", "{c} - {a}x + {a * b} {sign} 1"),
  )

  expect fault_in(before, after)?.hint().title == "Likely sign slip"
}

fn advice(after: Str) -> Text? { run_on_fault("2x + 3 = 7", after)?.hint().advice }

expect advice("2x = 7 - 3 = 4") is none
expect advice("2x = 8/2 = 7 - 3 = 5 = 6") == "7 − 3 isn’t 5."
expect advice("2x = 7 + 3 = 10") == advice("2x = 10")

// Neither has an = between two unequal numbers, and the ends of the first are right.
expect run_on_fault("2x + 3 = 7", each("2x = 2x + 1 = 4", "2x = 4 < 4"))?.hint().title
  != "Arithmetic slip"

expect run_on_fault("2x + 3 = 7", "2x = x + 1 = 4")?.hint().title == "The solutions have changed"

test "a slip in the ends is pointed out where it stands in the whole line" {
  (before, after, marked) = each(
    ("2x + 3 = 7", " 2x = 5 + 5 = 7 + 3", " 2x = 5 + 5 = 7 [+ 3]"),
    ("7 = 2x + 3", "  7 + 3 = 10 = 2x", "  7 [+ 3] = 10 = 2x"),
    ("-2x < 6", "x = 1x < -3", "x = 1x [<] -3"),
  )
  found = run_on_fault(before, after) else panic("it's faulty")
  [part] = found.highlights() else panic("there's one highlight")
  expect "{after[..part.from]}[{after[part.from..part.to]}]{after[part.to..]}" == marked
}

// With so few sides, links are often true and lines often follow. Every boundary is a whole number
// from -3 to 3, so the halves from -4 to 4 tell any two lines apart.
table Side | typed: Str | slope: Int | constant: Int {
  unknown  | "x"        | 1          | 0
  padded   | "2x - x"   | 1          | 0
  raised   | "x + 1"    | 1          | 1
  two      | "2"        | 0          | 2
  sum      | "1 + 1"    | 0          | 2
  three    | "3"        | 0          | 3
}

fn holds(left: Side, relation: Relation, right: Side, halves: Int) -> Bool {
  relation.holds(
    whole(left.slope * halves + 2 * left.constant),
    whole(right.slope * halves + 2 * right.constant),
  )
}

test "a run-on line follows just when both all of it and its ends do" {
  set_time_limit(120s)
  (relation, place) = (each(Relation.equal, :less, :at_least), each(0, 1))
  signs = [0, 1].map(at => if at == place { relation } else { Relation.equal })
  before = each(Side.two, :raised, :padded)
  for a in Side.all {
    for b in Side.all {
      for c in Side.all {
        follows = List.filled_by(17, at => at - 8).all(halves => {
          is_solution = holds(:unknown, relation, before, halves)
          is_solution == holds(a, relation, c, halves)
            and is_solution == (holds(a, signs[0], b, halves) and holds(b, signs[1], c, halves))
        })

        after = "{a.typed} {signs[0].symbol} {b.typed} {signs[1].symbol} {c.typed}"
        expect (run_on_fault("x {relation.symbol} {before.typed}", after) is none) == follows
      }
    }
  }
}

fn advice_on_thirds(after: Str) -> Text? { run_on_fault("3x = -2", after)?.hint().advice }

const on_rounding = "If you meant to round, write x ≈ −0.67, since = is only for exact values."

expect advice_on_thirds("X=-0.67") == on_rounding
expect advice_on_thirds("x = -2/3 = -0.67") == "−2/3 isn’t −0.67. {on_rounding}"

// A whole number is no decimal, and ≈ wouldn't mend the others.
expect advice_on_thirds(
  each("x = -1", "-0.67 = x", "x <= -0.67", "x => -0.67", "2x = -1.33", "x = -1/3 = -0.67")
)?.contains("≈") == false

test "the hint for a decimal says to write ≈ just when that would make it right" (
  a: Divisor,
  b: Digit,
  relation: Relation,
) {
  before = "{a}x {relation.symbol} {b}"
  for places in 1..=2 {
    near = 10.pow(places) * b / a
    for units in near - 1..=near + 1 {
      decimal = (F64(units) / F64(10.pow(places))).to_fixed(places)
      answer = read_rounded("x ≈ {decimal}", 'x') else panic("it's a rounded answer")
      found = fault_in(before, "x = {decimal}") else continue
      expect found.hint().advice.contains("≈") == Rounding(found.before, answer).is_right()
    }
  }
}
