// The signs that can stand between two sides, and what each of them counts as. Changing any cell
// changes how some homework is marked.
//
// - is_relation: It can be read. So an unreadable line that has it may be a mistyped problem.
// - is_answer: After the problem's letter, it makes an answer of a line that can't be read, such as
//   "x ≦ 2". That ends the problem, and checks can go under it.
// - bars_note: Words with it are no note, so that what they state isn't passed over. A ~ only does
//   that after a lone letter, which notes.stet looks for itself.
table Sign         | typed: Str | is_relation: Bool | is_answer: Bool | bars_note: Bool {
  equal            | "="        | true              | true            | true
  less             | "<"        | true              | true            | true
  greater          | ">"        | true              | true            | true
  at_most          | "≤"        | true              | true            | true
  at_least         | "≥"        | true              | true            | true
  slanted_at_most  | "⩽"        | true              | true            | true
  slanted_at_least | "⩾"        | true              | true            | true
  doubled_at_most  | "≦"        | false             | true            | true
  doubled_at_least | "≧"        | false             | true            | true
  approximately    | "≈"        | false             | true            | true
  tilde            | "~"        | false             | true            | false
  unequal          | "≠"        | false             | false           | true
  not_less         | "≮"        | false             | false           | true
  not_greater      | "≯"        | false             | false           | true
  not_at_most      | "≰"        | false             | false           | true
  not_at_least     | "≱"        | false             | false           | true
  wide_equal       | "＝"       | false             | false           | true
  wide_less        | "＜"       | false             | false           | true
  wide_greater     | "＞"       | false             | false           | true
}

const relation_signs: List<Text> = Sign.all.filter(sign => sign.is_relation).map(sign => sign.typed)
const answer_signs: List<Text> = Sign.all.filter(sign => sign.is_answer).map(sign => sign.typed)

const note_barring_signs: List<Text> =
  Sign.all.filter(sign => sign.bars_note).map(sign => sign.typed)

// Which bytes start one of those, so that most of a line isn't compared with them all.
const starts_a_bar: List<Bool> =
  List.filled_by(256, byte => note_barring_signs.any(sign => Int(sign[0]) == byte))

// Whether there's an = or an inequality sign, even in text that can't be read.
pub fn has_relation(text: Str) -> Bool { relation_signs.any(sign => text.contains(sign)) }

pub fn starts_with_answer_sign(text: Str) -> Bool {
  answer_signs.any(sign => text.starts_with(sign))
}

pub fn bars_note_at(text: Str, at: Int) -> Bool {
  starts_a_bar[text[at]] and note_barring_signs.any(sign => text.bytes[at..].starts_with(sign))
}
