// Word processors put no-break, thin and zero-width spaces in what's pasted from them.

pub fn is_space(char: Char) -> Bool {
  char.is_space() or is_fancy_space(char) or has_no_width(char)
}

// The text as it looks, with only ASCII's spaces in it.
pub fn plainly_spaced(text: Str) -> Text {
  claim without_spaces(result.char_list()) == without_spaces(text.char_list())

  chars = text.char_list()
  var plain = List<Char>()
  for done, char in chars {
    invariant without_spaces(plain) == without_spaces(chars[..done])

    if not has_no_width(char) {
      plain.push(if is_fancy_space(char) { ' ' } else { char })
    }
  }

  Text.from_chars(plain)
}

spec fn without_spaces(chars: [Char]) -> [Char] { chars.filter(char => not is_space(char)) }

fn is_fancy_space(char: Char) -> Bool { char is '\u{a0}' | '\u{2000}'..='\u{200a}' | '\u{202f}' }

fn has_no_width(char: Char) -> Bool { char is '\u{200b}' | '\u{feff}' }
