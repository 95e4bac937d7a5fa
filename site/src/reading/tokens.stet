import ../algebra/expression { Span }
import ../algebra/fraction { Fraction }
import ../algebra/relation { Relation }
import ./spaces { is_space }
import ./trouble { Unreadable }

pub type Symbol =
  | number(Fraction)
  | letter(Char)
  | relation(Relation)
  | plus
  | minus
  | times
  | divided_by
  | open
  | close
  | end

pub data Token { symbol: Symbol, span: Span }

pub const dashes: List<Str> = ["-", "–", "—"]
pub const minuses: List<Str> = dashes + ["−"]

const numeral = ascii_set("0123456789.")

// Whether the text has the relation's sign with a space on each side, as the method writes it.
pub spec fn has_sign(text: [u8], relation: Relation) -> Bool {
  any at in 0..text.size { has_sign_at(text, relation, at) }
}

pub spec fn has_sign_at(text: [u8], relation: Relation, at: Int) -> Bool {
  end = at + relation.symbol.size
  0 < at
    and end < text.size
    and text[at - 1] == ' '
    and text[end] == ' '
    and appears_at(text, relation.symbol, at)
}

pub spec fn ends_once(tokens: [Token]) -> Bool {
  tokens.size > 0
    and every index, token in tokens { (token.symbol is :end) == (index == tokens.size - 1) }
}

pub fn tokenize(text: Str) -> List<Token> {
  claim if succeeds { ends_once(result) }
  claim every relation: Relation {
    if succeeds and has_sign(text, relation) { has_token(result, relation) }
  }

  var found = List<Token>(), from = 0
  while first_char(text[from..]) is some(first) {
    invariant every relation: Relation {
      every at in 0..from {
        if has_sign_at(text, relation, at) { has_token(found, relation) }
      }
    }

    if is_space(first) {
      from += first.utf8_size()
      continue
    }

    token = token_at(text, from, first)
    from = token.span.to
    found.push(token)
  }

  found + [Token { symbol: :end, span: Span { from, to: from } }]
}

pub spec fn has_token(tokens: [Token], relation: Relation) -> Bool {
  any token in tokens { token.symbol == :relation(relation) }
}

fn first_char(text: Str) -> Char? {
  claim (result is none) == text.is_empty()
  claim if result is some(first) { has_char_at(text, first, 0) }

  var rest = text
  rest.next_char()
}

spec fn has_char_at(text: [u8], char: Char, at: Int) -> Bool {
  0 <= at < text.size
    and utf8_whole(text, at)
    and Int(char) == utf8_point(text, at)
    and char.utf8_size() == utf8_width(text[at])
}

fn token_at(text: Str, from: Int, first: Char) -> Token {
  proved require has_char_at(text, first, from)
  claim if succeeds {
    from < result.span.to <= text.size and result.symbol is not :end
  }

  claim if succeeds {
    every relation: Relation {
      every at in from..result.span.to {
        if has_sign_at(text, relation, at) { result.symbol == :relation(relation) }
      }
    }
  }

  if two_character_relation(text[from..].first_bytes(2)) is some(relation) {
    return Token { symbol: :relation(relation), span: Span { from, to: from + 2 } }
  }

  if first.is_digit() or first == '.' {
    span = Span { from, to: text.bytes.skip(from, numeral) }
    number = Fraction.from_decimal(text[from..span.to])
      else fail Unreadable { trouble: :bad_number, span }
    return Token { symbol: :number(number), span }
  }

  span = Span { from, to: from + first.utf8_size() }
  if first is '^' | '²' | '³' { fail Unreadable { trouble: :power, span } }
  symbol = symbol_of(first) else fail Unreadable { trouble: :strange_symbol(first), span }
  Token { symbol, span }
}

table two_character_relation(text: Str) -> Relation? {
  "<=" or "=<" => :at_most
  ">=" or "=>" => :at_least
  else         => none
}

fn symbol_of(char: Char) -> Symbol? {
  match char {
    'a'..='z' | 'A'..='Z' => :letter(char)
    '+' => :plus
    '-' | '−' | '–' | '—' => :minus
    '*' | '×' | '·' | '⋅' => :times
    '/' | '÷' | '\u{2044}' => :divided_by
    '(' | '[' | '{' => :open
    ')' | ']' | '}' => :close
    '=' => :relation(:equal)
    '<' => :relation(:less)
    '>' => :relation(:greater)
    '≤' | '⩽' => :relation(:at_most)
    '≥' | '⩾' => :relation(:at_least)
    else => none
  }
}
