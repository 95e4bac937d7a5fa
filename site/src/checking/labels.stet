// Takes the heading, numbering and linking words off a pasted line.

const digits = ascii_set("0123456789")
const heading_words: List<Str> = ["question ", "problem ", "exercise ", "q"]

const linking_words: List<Str> = [
  "<=>", "=>", "->", "⇔", "⇒", "→", "∴", "•", "so ", "therefore ", "solve:", "solve ", "answer:",
]

// A label is either a number, such as "2)", or the likes of "Step 2:". The text is what's left.
pub data LineParts { has_heading: Bool, has_label: Bool, number: Str?, text: Str }

pub fn take_apart(line: Str) -> LineParts {
  heading = after_heading(line.trim())
  unheaded = heading else line.trim()
  number = leading_number(unheaded)
  unlabeled = number.map(typed => unheaded[typed.size..]) else after_counted("step ", unheaded)
  text = without_links(unlabeled else unheaded)
  LineParts { has_heading: heading is not none, has_label: unlabeled is not none, number, text }
}

// Returns what follows a heading such as "Q2." or "---".
fn after_heading(text: Str) -> Str? {
  if text.size >= 3 and text.bytes.all(byte => byte == '-') { return "" }
  heading_words.filter_map(word => after_counted(word, text)).first()
}

// Returns the "2)", "b)", "(b)" or "2." that a line starts with.
fn leading_number(text: Str) -> Str? {
  count_end = text.bytes.skip(0, digits)
  rest = text[count_end..]
  if count_end > 0 and rest.bytes is [')', ..] | ['.'] | ['.', ' ' | '\t', ..] {
    return text[..count_end + 1]
  }

  match text.bytes {
    ['a'..='h', ')', ..] => text[..2]
    ['(', 'a'..='h', ')'] => text
    // With more after it, this is only a label if the unknown is some other letter.
    ['(', 'a'..='h', ')', ..] if text.bytes.any(byte => byte is 'i'..='z') => text[..3]
    else => none
  }
}

fn after_counted(word: Str, text: Str) -> Str? {
  if not text.lower_ascii().starts_with(word) { return none }
  end = text.bytes.skip(word.size, digits)
  if end == word.size { return none }

  // The point of "Q1 .5x = 2" belongs to the number, so only one that touches the count is dropped.
  text[end + (if text.get(end) is some('.' | ':' | ')') { 1 } else { 0 })..].trim()
}

fn without_links(text: Str) -> Str {
  lower = text.trim().lower_ascii()
  link = linking_words.first_where(word => lower.starts_with(word)) else ""
  text.trim()[link.size..].trim().trim_suffix(".").trim_suffix(",")
}
