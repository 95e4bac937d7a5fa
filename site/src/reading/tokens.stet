import ../algebra/expression { Span }
import ../algebra/fraction { Fraction }
import ../algebra/relation { Relation }
import ./trouble { Unreadable }

pub type Symbol =
  | number(Fraction)
  | letter(Char)
  | relation(Relation)
  | plus
  | minus
  | times
  | divided_by
  | open
  | close
  | end

pub data Token { symbol: Symbol, span: Span }

const numeral = ascii_set("0123456789.")

// The last token is always the end.
pub fn tokenize(text: Str) -> List<Token> {
  var found = List<Token>(), from = 0
  while first_char(text[from..]) is some(first) {
    if is_space(first) {
      from += first.utf8_size()
      continue
    }

    token = token_at(text, from, first)
    from = token.span.to
    found.push(token)
  }

  found + [Token { symbol: :end, span: Span { from, to: from } }]
}

// Whether there's an = or an inequality sign, even in text that can't be read.
pub fn has_relation(text: Str) -> Bool {
  text.char_list().any(char => symbol_of(char) is some(:relation(_)))
}

fn first_char(text: Str) -> Char? { text.first_chars(1).char_list().first() }

// Word processors put no-break, thin and zero-width spaces in what's pasted from them.
fn is_space(char: Char) -> Bool {
  char.is_space() or char is '\u{a0}' | '\u{2000}'..='\u{200b}' | '\u{202f}' | '\u{feff}'
}

fn token_at(text: Str, from: Int, first: Char) -> Token {
  if two_character_relation(text[from..].first_bytes(2)) is some(relation) {
    return Token { symbol: :relation(relation), span: Span { from, to: from + 2 } }
  }

  if first.is_digit() or first == '.' {
    span = Span { from, to: text.bytes.skip(from, numeral) }
    number = Fraction.from_decimal(text[from..span.to])
      else fail Unreadable { trouble: :bad_number, span }
    return Token { symbol: :number(number), span }
  }

  span = Span { from, to: from + first.utf8_size() }
  if first is '^' | '²' | '³' { fail Unreadable { trouble: :power, span } }
  symbol = symbol_of(first) else fail Unreadable { trouble: :strange_symbol(first), span }
  Token { symbol, span }
}

table two_character_relation(text: Str) -> Relation? {
  "<=" or "=<" => :at_most
  ">=" or "=>" => :at_least
  else         => none
}

fn symbol_of(char: Char) -> Symbol? {
  match char {
    'a'..='z' | 'A'..='Z' => :letter(char)
    '+' => :plus
    '-' | '−' | '–' | '—' => :minus
    '*' | '×' | '·' | '⋅' => :times
    '/' | '÷' | '\u{2044}' => :divided_by
    '(' | '[' | '{' => :open
    ')' | ']' | '}' => :close
    '=' => :relation(:equal)
    '<' => :relation(:less)
    '>' => :relation(:greater)
    '≤' | '⩽' => :relation(:at_most)
    '≥' | '⩾' => :relation(:at_least)
    else => none
  }
}
