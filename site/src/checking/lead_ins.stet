// A lead-in is a word or a sign that may stand in front of a step, such as "so" or "=>".
import ./mathematics { is_fair_cut }

const lead_ins: List<Str> = [
  "<=>", "=>", "->", "⇔", "⇒", "→", "∴", "•", "so ", "therefore ", "solve:", "solve ", "answer:",
]

// Returns the lead-in that the text starts with, in small letters.
pub fn lead_in_of(text: Str) -> Str? {
  claim if result is some(lead_in) {
    lead_in.size <= text.size and is_fair_cut(text, text.bytes[lead_in.size..])
  }

  lower = text.lower_ascii()
  lead_ins.first_where(word => lower.starts_with(word))
}

pub fn without_lead_in(text: Str) -> Str {
  claim is_fair_cut(text, result)

  start = unindented(text)
  rest = start[(lead_in_of(start) else "").size..]
  unindented(rest)
}

pub fn unindented(text: Str) -> Str {
  claim is_fair_cut(text, result)

  text.trim_start()
}
