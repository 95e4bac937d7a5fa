import ../picking { picked }

fn answer(text: Str) -> Text { read_problem(text).answer() }

// Returns what's wrong, and the part of the text that's blamed.
fn complaint(text: Str) -> (Trouble, Text)? {
  _ = read_problem(text) catch e { return (e.trouble, text[e.span.from..e.span.to]) }
  none
}

expect answer("3(x - 2) + 4 = x/2 + 8") == "x = 4"
expect answer("x = 10 - 3 - 2") == "x = 5"
expect answer("x = 2 + 3*4") == "x = 14"
expect answer("x = 24/4/2") == "x = 3"
expect answer("1/2x = 3") == "x = 6"
expect answer("x = 6/-2 - -1") == "x = −2"
expect answer("−2[t – 1]\u{a0}≥ 3 × 4 ÷ 8") == "t ≤ 1/4"
expect answer("0.1x + .2X <= 1") == "x ≤ 10/3"
expect answer("x(2 + 1)(4) > 6") == "x > 1/2"
expect answer("x + 1 = x") == "No solution"
expect answer("x + 1 >= x") == "Every number is a solution"
expect answer("{"(".repeat(78)}x{")".repeat(78)}=1") == "x = 1"

expect complaint("  ") == (:empty, "  ")
expect complaint("1 = 2") == (:no_unknown, "1 = 2")
expect complaint("2x + 1") == (:no_relation, "")
expect complaint("no solution") == (:no_relation, "no solution")
expect complaint("1 < x <= 3") == (:second_relation, "<=")
expect complaint("x + y = 1") == (:second_letter('x'), "y")
expect complaint("x + = 1") == (:missing_term, "=")
expect complaint("x = 1 1/2") == (:missing_operator, "1")
expect complaint("x2 = 4") == (:missing_operator, "2")
expect complaint("2(x + 1 = 3") == (:unclosed_bracket, "(")
expect complaint("x + 1) = 3") == (:unopened_bracket, ")")
expect complaint("x² = 4") == (:power, "²")
expect complaint("x = 1,5") == (:strange_symbol(','), ",")
expect complaint("x = 1.2.3") == (:bad_number, "1.2.3")
expect complaint("1 + x(x + 1) = 2") == (:unknown_squared, "x(x + 1)")
expect complaint("1/(2x) = 2") == (:unknown_in_divisor, "(2x)")
expect complaint("x/(3 - 3) = 2") == (:zero_divisor, "(3 - 3)")
expect complaint("x = {"1".repeat(156)}") is none
expect complaint("x = {"1".repeat(157)}") is some((:too_long, _))

expect read_plain_step("0 = 5", 'x').solutions == :no_solution
expect read_plain_step(" No solution. ", 'x').solutions == :no_solution
expect read_plain_step("no\u{a0}solution\u{200b}", 'x').solutions == :no_solution
expect read_plain_step("All real numbers", 'x').solutions == :every_number
expect read_plain_step("y = 5", 'x') fails Unreadable { trouble: :second_letter('x'), .. }

test "each way of writing a sign or an answer means what the plain one does" {
  (plain, others) = each(
    ("x <= 2", "x ≤ 2|x ⩽ 2|x =< 2"),
    ("x >= 2", "x ≥ 2|x ⩾ 2|x => 2"),
    ("x = 4", "x = 6 − 2|x = 6 – 2|x = 6 — 2"),
    ("x = 12", "x = 6 × 2|x = 6 · 2|x = 6 ⋅ 2|x = 2[1 + 5]|x = 2\{1 + 5}"),
    ("x = 3", "x = 6 ÷ 2|x = 6\u{2044}2"),
    ("0 = 1", "no solution|no solutions|No real solutions|never true"),
    ("0 = 0", "every number|every solution|every number is a solution|any number"),
    ("0 = 0", "all numbers|all real numbers|always true|infinitely many solutions"),
  )

  for other in others.split('|') {
    expect read_plain_step(other, 'x').solutions == read_plain_step(plain, 'x').solutions
  }
}

fn step_complaint(text: Str) -> (Trouble, Text)? {
  _ = read_step(text, 'x') catch e { return (e.trouble, text[e.span.from..e.span.to]) }
  none
}

expect read_step(" 2x=7 - 3 = (4) ", 'x').ends.text == "2x = (4)"
expect read_step(each("x <= 6/2 = 3", "x = x + 0 <= 3"), 'x').ends.text == "x <= 3"
expect complaint("2x + 3 = 7 = 4") == (:second_relation, "=")
expect step_complaint("1 < x = x <= 3") == (:second_inequality, "<=")
expect step_complaint("x = 1 = y") == (:second_letter('x'), "y")
expect step_complaint("x = 1 = 1) = 1") == (:unopened_bracket, ")")
expect step_complaint("x = 1 = ") == (:missing_term, "")
expect step_complaint("x = 1/0 = 1") == (:zero_divisor, "0")
expect step_complaint("x = x(x) = 1") == (:unknown_squared, "x(x)")
expect step_complaint("x{" = 1".repeat(40)}") is some((:too_long, _))

fn numeral(text: Str) -> Text? { read_rounded(text, 'x')?.numeral }

expect numeral(each("x ≈ 0.30", "X~0.30", " x\u{a0}≈\t0.30 ")) == "0.30"
expect numeral(each("x ≈ -.5", "x ~ − .5", "x≈–.5")) == "−.5"
expect numeral("y ≈ 1") fails Unreadable { trouble: :second_letter('x'), .. }
expect numeral("x ≈ {"1".repeat(156)}") == "1".repeat(156)
expect numeral("x ≈ {"1".repeat(157)}") fails Unreadable { trouble: :too_long, .. }

test "no other use of ≈ can be read" {
  others = "2x ≈ 1|-x ≈ 1|(x) ≈ 1|xx ≈ 1|1 ≈ x|1 ≈ 1|≈ 1|x ≈|x ≈ -|x ≈ x|x ≈ 1/3|x ≈ +1|x ≈ --1"
    + "|x ≈ (1)|x ≈ 1.|x ≈ 1.2.3|x ≈ 1 2|x ≈ 1 ≈ 1|x ~ 1 ≈ 1|x ≈ 1 = 1|x ~= 1|x <~ 1|x = 1 ≈ 1"
  for text in others.split('|') {
    expect numeral(text) is none and step_complaint(text) is not none
  }
}

expect complaint("x ≈ 0.33") == (:strange_symbol('≈'), "≈")

const keys: List<Str> = [
  "x", "1", "0", "25", ".", "+", "−", "*", "/", "(", ")", "=", "<", " ", "é", "≈", "~",
]

test "any run of keys is read or refused, with a part of it blamed" (presses: List<u8>) {
  text = presses.map(press => picked(keys, press)).join("")
  _ = complaint(text)
  _ = step_complaint(text)
  _ = read_rounded(text, none) catch _ { none }
}
