import ../picking { picked }
import ./helpers { reports, rows_in }
import ./writing { Writing }

test rows_in {
  "2) => 2x=4=>x=2->2=x⇒x=2→2=x."                        => "2x=4 | x=2 | 2=x | x=2 | 2=x"
  "2s = 4 so s = 2. So 2 = s, so s = 2, therefore s = 2" => "2s = 4 | s = 2 | 2 = s | s = 2 | s = 2"
  "2x => 4 => x => 4/2 = 2"                              => "2x => 4 | x => 4/2 = 2"
  "2x = 7 - 3, = 4, (2) x = 4"                           => "2x = 7 - 3 | = 4 | (2) x = 4"
  "(a) + a = 4 so a = 2"                                 => "(a) + a = 4 | a = 2"
  "2(x + 1 = 4 => x = 1"                                 => "2(x + 1 = 4 | x = 1"
  "2x = 4 (halve, so) ✓, => then: x = 2 ✓"               => "2x = 4[halve, so][✓] | x = 2[then][✓]"
  "2x + 3 = 7, take 3, so 2x = 4"                        => "2x + 3 = 7 | 2x = 4[take 3]"
  "3 = 5, no solution so never true, 0 = 2"              => "3 = 5 | no solution | never true | 0 = 2"
  "3 = 5 (take 2x) (No real solutions.) ✓"               => "3 = 5[take 2x] | No real solutions.[✓]"
  "3 = 5 (false, so no solution)"                        => "3 = 5 | no solution[false]"
  "never true (always true)"                             => "never true | always true"
  "No solution: 3 = 5"                                   => "No solution | 3 = 5"
  "2) 3x = 1, so x=2/6=1/3~0.33."                        => "3x = 1 | x=2/6=1/3 | x ~0.33"
  "In ~1 min, so Y = -1/8 ≈ -0.13 (to 2 d.p.) ✓"         => "Y = -1/8[In ~1 min] | Y ≈ -0.13[to 2 d.p.][✓]"
}

test "a line is left whole unless there's a step on each side of a separator" {
  line = each(
    "2x => 4",
    "2x = 4 => 2",
    "2x -> x = 2",
    "x = 1, 5",
    "x = 1,x = 2",
    "x = 2, done",
    "2x = 4 <=> x = 2",
    "2x = 4 also x = 2",
    "2x = 4 solve x = 2",
    "x = 2 (so x = 3)",
    "x = 2, the answer is 3",
    "x = 2: x = 3",
    "x = 2(no solution)",
    "x < 1/3 ≈ 0.33",
    "x => 1/3 ≈ 0.33",
    "x = 1/3 ≤ 1/2 ≈ 0.5",
    "2x = 1/3 ≈ 0.33",
    "x + 1 = 1/3 ≈ 0.33",
    "1/3 = x ≈ 0.33",
    "= 1/3 ≈ 0.33",
    "x = 0.33 ≈ 1/3",
    "x = 1/3 ≈ 0.333 ≈ 0.33",
    "x ≈ 0.33 = 1/3",
    "Check: x = 1/3 ≈ 0.33",
  )

  expect rows_in(line) == line
}

// Each of these can stand on either side of a separator.
const shareable: List<Writing> = [
  :problem, :noted_slip, :run_on, :continued, :at_least, :noted_answer, :rounded, :noted_misrounded,
  :in_words, :other_letter, :missing_term, :false_check, :longest,
]

fn as_part(writing: Writing) -> Text { writing.among(shareable).typed }

const separators: List<Str> = [" => ", " -> ", " ⇒ ", "→", " so ", ", so ", ", "]

test "each part is marked as if it stood under the one before" (
  lines: List<(Bool, Writing, List<(u8, Writing)>)>,
) {
  set_time_limit(120s)
  var shared = "", apart = ""
  for (follows_gap, first, others) in lines {
    opening = if follows_gap { "\n\n" } else { "\n" }
    shared.add("{opening}{as_part(first)}")
    apart.add("{opening}{as_part(first)}")
    for (choice, step) in others {
      shared.add("{picked(separators, choice)}{as_part(step)}")
      apart.add("\n{as_part(step)}")
    }
  }

  expect reports(shared) == reports(apart)
}

test "an exact answer with its rounding is marked as the two would be, one under the other" (
  above: List<Writing>,
  top: i8,
  is_tilde: Bool,
  below: List<(Bool, Writing)>,
) {
  set_time_limit(120s)
  front = above.map(step => "{as_part(step)}\n").join("")
  back =
    below.map(((follows_gap, step)) => "\n{if follows_gap { "\n" } else { "" }}{as_part(step)}")
  sign = if is_tilde { "~" } else { "≈" }
  for number in [top / 3, top / 3 + 1] {
    expect reports("{front}x = {top}/3 {sign} {number}{back.join("")}")
      == reports("{front}x = {top}/3\nx {sign} {number}{back.join("")}")
  }
}
