// The word "Check", which a student writes in front of a check or above it.

pub fn is_check_word(text: Str) -> Bool { text.lower_ascii() is "check" | "check:" }

// Returns what follows "Check" or "Check:".
pub fn after_check_word(text: Str) -> Str? {
  claim if result is some(rest) { text.ends_with(rest) }

  if not text.lower_ascii().starts_with("check") { return none }
  after = text["check".size..]
  if after.get(0) is some(next) and next.is_letter() { return none }
  after.trim_prefix(":").trim_start()
}
