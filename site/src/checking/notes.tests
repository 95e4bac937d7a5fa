import ../picking { picked }
import ./helpers { reports_without, rows_in }
import ./splitting { split_problems }
import ./sheets { Break }
import ./writing { Writing }

test rows_in {
  "Name: Sam"                               => "[Name: Sam]"
  "Élodie"                                  => "[Élodie]"
  "2) So I take 3 (from both sides) ✓"      => "[So I take 3 (from both sides) ✓]"
  "✓"                                       => "[✓]"
  "Q1 Solve for x: 2x + 3 = 7"              => "2x + 3 = 7[Solve for x]"
  "Solve x: 2x = 4"                         => "2x = 4[Solve x]"
  "Therefore, x = 2 (divide by 2) ✓."       => "x = 2[Therefore][divide by 2][✓]"
  "=> Take 3, 4 and 5:\t=> 2x => 4✓"        => "2x => 4[Take 3, 4 and 5][✓]"
  "x = 2. (expand 2(x + 1)) (final answer)" => "x = 2[expand 2(x + 1)][final answer]"
  "Solution: so never true (at all)"        => "never true[Solution][at all]"
  "(a) + a = 4 (add up)"                    => "(a) + a = 4[add up]"
  "(a) Solve for a: 2a = 4"                 => "2a = 4[Solve for a]"
  "Answer: x = 2"                           => "x = 2"
  "Check: 7 = 7 ✓"                          => "Check: 7 = 7[✓]"
  "Check ✓"                                 => "[✓]"
  "Put 2 in, check: 7 = 7"                  => "check: 7 = 7[Put 2 in]"
  "Check with 2: 7 = 7"                     => "7 = 7[Check with 2]"
  "Divide, check the sign: x = 2"           => "x = 2[Divide, check the sign]"
  "Therefore, x ~ 0.33"                     => "x ~ 0.33[Therefore]"
  "Final answer: x~0.33 (to 2 d.p.) ✓"      => "x~0.33[Final answer][to 2 d.p.][✓]"
  "x ≈ 0.33 ( 2 dp )."                      => "x ≈ 0.33[ 2 dp ]"
  "Took ~5 minutes"                         => "[Took ~5 minutes]"
  "x = 2 (it's ~2, or it’s ~3)"             => "x = 2[it's ~2, or it’s ~3]"
}

test "what's no note is left to be read" {
  line = each(
    "I divide",
    "x: 2x = 4",
    "Divide:2x = 4",
    "Divide 2x = 4",
    "x = 2(divide)",
    "x = 2 (x)",
    "x = 2 [divide]",
    "x = 2 (divide) + 1",
    "(divide)",
    "(2 d.p.)",
    "x ≈ 0.67(2 d.p.)",
    "x ≈ 0.67 [2 d.p.]",
    "x ≈ 0.67 (2.5 d.p.)",
    "x ≈ 0.67 (2 s.f.)",
    "x ≈ 0.67 (2d)",
    "x ≈ 0.67 (2 dp, x = 1)",
    "x = 2 (or x = 3)",
    "Let x = 3: 2x = 6",
    "But x ≠ 3",
    "x = 2 (and x ≠ 3)",
    "Roughly x ≈ 0.34",
    "Roughly x ~ 0.34",
    "Hence 2x~0.7",
    "x = 1/3 (so x ~ 0.34)",
    "The ANSWER is 3",
    "Solution:",
    "Solution: 3 ✓",
    "Never true!",
    "Never true, I think",
    "Hmm (always true)",
    "Check it",
    "Check, x = 2",
  )

  expect rows_in(line) == line
}

test "a whole number of decimal places, in round brackets after the mathematics, is a note" (
  count: u16,
  writing: Writing,
) {
  work = writing.among(unnoted)
  if work == :check_word { return }
  for space in ["", " "] {
    for unit in ["d.p.", "dp", "decimal place", "decimal places", "D.P."] {
      note = "{count}{space}{unit}"
      expect rows_in("{work.typed} ({note})") == "{rows_in(work.typed)}[{note}]"
    }
  }
}

expect rows_in("Answer: three") == "three"
expect rows_in(each("so 2x + 4", "Therefore 2x + 4")) == "2x + 4"

const words: List<Str> = [
  "so ", "take 3", ": ", ", ", " (", ")", "✓", " ", ".", "x", "2", " = ", "≤", "=>", "Check", "é",
  "never true",
]

test "no note has a sign in it, and no sign but an arrow is dropped" (choices: List<u8>) {
  line = choices.map(choice => picked(words, choice)).join("")
  found = split_problems(line).flat_map(problem => problem.rows)
  expect found.all(row => not row.notes.any(note => note.contains("=") or note.contains("≤")))
  for sign in [" =", "≤"] {
    kept = found.sum(row => " {row.text} ".replace("=>", "").count(sign.trim()))
    expect kept == line.replace("=>", "").count(sign.trim())
  }
}

// None of these has a note yet.
const unnoted: List<Writing> = [
  :problem, :slip, :run_on, :continued, :unadded, :answer, :rounded, :misrounded, :with_exact,
  :answer_after_so, :concluded, :shared, :in_words, :other_letter, :bracketed, :unclosed, :no_sign,
  :substitution, :false_check, :check_word, :longest,
]

table Dress | above: Str                | before: Str               | after: Str {
  undressed | ""                        | ""                        | ""
  alone     | "Take 3, then halve it\n" | ""                        | ""
  titled    | "Name: Sam\n✓\n"          | ""                        | ""
  led       | ""                        | "Take 3, then halve it: " | ""
  reasoned  | ""                        | ""                        | " (halve it, so that it's 2(1))"
  placed    | ""                        | ""                        | " (2 d.p.) (10dp) ✓"
  ticked    | ""                        | ""                        | " ✓"
  all_round | "Solve for x\n"           | "Therefore, "             | " (final answer) ✓"
}

data Dressed {
  opening: Break?,
  has_heading: Bool,
  is_note_first: Bool,
  writing: Writing,
  dress: Dress,
}

test "adding notes never changes a mark" (homework: List<Dressed>) {
  var plain = "", dressed = ""
  for line in homework {
    work = line.writing.among(unnoted)
    opening = "{if line.has_heading { "Q2 " } else { "" }}{line.opening?.typed() else ""}"
    plain.add("{opening}{work.typed}\n")

    // A note only leads up to mathematics, and "(b) = 4" is all mathematics.
    is_one_line = work == :continued and opening.contains("(") and not opening.ends_with("\n")
    before = if work is :no_sign | :check_word or is_one_line { "" } else { line.dress.before }
    after = if work is :check_word and line.dress == :all_round { " ✓" } else { line.dress.after }

    // A label stays at the start of its line.
    is_above = line.is_note_first or not opening.ends_with("\n")
    front = if is_above { "{line.dress.above}{opening}" } else { "{opening}{line.dress.above}" }
    dressed.add("{front}{before}{work.typed}{after}\n")
  }

  // Notes with no working make a report of their own, which has no other marks.
  said = [dressed, plain].map(
    text => reports_without(text, row => row.finding is :note).filter(it => not it.marks.is_empty())
  )

  expect said[0] == said[1]
}
