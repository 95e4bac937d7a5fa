// The lines that generated homework is made of. Each test names those that its rule is about.
pub table Writing  | typed: Str {
  problem          | "2x + 3 = 7"
  thirds           | "3x = 1"
  thirds_in_y      | "3y = 1"
  bracketed        | "(a) + a = 4"
  slip             | "2x = 10"
  noted_slip       | "2x = 10 (add 3)"
  run_on           | "2x = 7 - 3 = 4"
  continued        | "= 4"
  at_least         | "2x => 4"
  shared           | "2x => 4 => x => 2, so x = 2"
  unadded          | "x = 1 + 1"
  unadded_three    | "x = 1 + 2"
  longest          | "x = 2{"+0".repeat(77)}"

  // Answers.
  answer           | "x = 2"
  answer_after_so  | "so x = 2."
  noted_answer     | "Halve it, x = 2 ✓"
  unreduced        | "4/2 = X"
  bound            | "x > -3"
  run_on_answer    | "2x = 4\nx = 4/2 = 2"  // By itself, it could be a mistyped problem.
  other_letter     | "y = 2"
  rounded          | "x ≈ 2.0"
  misrounded       | "x ~ 2.1"
  noted_misrounded | "Roughly, x ~ 2.1 (to 1 d.p.)"
  with_exact       | "x = 5/3 ~ 2"
  in_words         | "no solution"
  concluded        | "3 = 5 (no solution)"

  // Checks, if they're under an answer.
  substitution     | "2(2) + 3 = 7"
  true_sum         | "2 = 2"
  false_sum        | "0 = 5"
  true_check       | "Check: 2 = 2"
  false_check      | "Check: 2(2) = 5"
  check_word       | "Check"

  // A note, and lines that can't be read.
  words            | "Find x"
  question_mark    | "?"
  no_sign          | "2x + 3"
  missing_term     | "2x + = 7"
  two_letters      | "y = 2 = z"
  unclosed         | "2(x + 3 = 7"
  unclosed_thirds  | "(3x = 1"
  unclosed_in_y    | "(3y = 1"
}

// The line itself if it's one of the choices, and otherwise one of those in its place. Tests narrow
// their lines like this because a type with a `where` is generated in much shorter lists.
pub fn Writing.among(self, choices: [Writing]) -> Writing {
  if choices.has(self) { self } else { choices[Int(self) % choices.size] }
}
