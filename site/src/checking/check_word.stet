// The word "Check", which a student writes in front of a check or above it.

// Where the word is, if it leads up to a row from outside the row's own text.
pub type CheckWord =
  | absent
  | in_note     // As in "Check with 2: 7 = 7".
  | just_above  // It stands alone, with nothing but blank lines and notes since.
  | further_up  // No line since it has had a sign or an answer in words.

pub fn is_check_word(text: Str) -> Bool { text.lower_ascii() is "check" | "check:" }

// Returns what follows "Check" or "Check:".
pub fn after_check_word(text: Str) -> Str? {
  claim if result is some(rest) { text.ends_with(rest) }

  if text.size < "check".size or not text.bytes[.."check".size].equals_no_case_ascii("check") {
    return none
  }

  after = text["check".size..]
  if after.get(0) is some(next) and next.is_letter() { return none }
  after.trim_prefix(":").trim_start()
}
