// Where the word "Check" is for the last row.
fn check_word_of(homework: Str) -> CheckWord? {
  pasted_lines(homework).flat_map(line => line.rows).last()?.check_word
}

test check_word_of {
  "Check with 2: 7 = 7"          => :in_note
  "Check\n\nPut it in\n7 = 7"    => :just_above
  "Check\n?\n7 = 7"              => :further_up
  "Check it\n7 = 7"              => :further_up
  "Check it: no solution\n7 = 7" => :further_up
  "Check\nno solution\n7 = 7"    => :absent
  "Check\n7 = 7, 7 = 7"          => :absent
  "Check: 7 = 7\n7 = 7"          => :absent
  "Now check:\n7 = 7"            => :absent
}
