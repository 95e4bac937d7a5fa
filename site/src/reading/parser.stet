// Builds a comparison from tokens, by recursive descent. Multiplying and dividing go from left to
// right, so 1/2x is half of x.
import ../algebra/expression { Expression, Form }
import ../algebra/line { Comparison }
import ../algebra/relation { Relation }
import ./tokens { Token, ends_once, has_token }
import ./trouble { Trouble, Unreadable }

type Parser { tokens: [Token], at: Int = 0 }
  claim ends_once(@tokens) and 0 <= @at < @tokens.size
  claim every method { @tokens == old @tokens and @at >= old @at }
  // A side never takes in a relation.
  claim every method except [advance] {
    if succeeds {
      every index in old @at..@at { @tokens[index].symbol is not :relation(_) }
    }
  }

pub fn parse(tokens: [Token]) -> Comparison {
  proved require ends_once(tokens)
  claim every relation: Relation {
    if succeeds and has_token(tokens, relation) { result.relation == relation }
  }

  var parser = Parser { tokens }
  left = parser.sum()
  middle = parser.advance()
  :relation(relation) = middle.symbol
    else fail blame(middle, if middle.symbol is :end { :no_relation } else { :unopened_bracket })

  right = parser.sum()
  last = parser.advance()
  match last.symbol {
    :end => Comparison { left, relation, relation_span: middle.span, right }
    :relation(_) => fail blame(last, :second_relation)
    else => fail blame(last, :unopened_bracket)
  }
}

// Parses a line with any number of sides into its links.
pub fn parse_links(tokens: [Token]) -> List<Comparison> {
  proved require ends_once(tokens)

  var parser = Parser { tokens }, links = List<Comparison>()
  var left = parser.sum()
  loop {
    middle = parser.advance()
    if middle.symbol is :end { return links }
    :relation(relation) = middle.symbol else fail blame(middle, :unopened_bracket)
    if relation != :equal and links.any(link => link.relation != :equal) {
      fail blame(middle, :second_inequality)
    }

    right = parser.sum()
    links.push(Comparison { left, relation, relation_span: middle.span, right })
    left = right
  }
}

fn Parser.sum(edit self) -> Expression fails Unreadable {
  decreases (@tokens.size - @at, 2)

  var total = @term()
  while @next().symbol is :plus | :minus {
    term = @term()
    total = Expression { span: total.span.through(term.span), form: :sum(total, term) }
  }

  total
}

fn Parser.term(edit self) -> Expression fails Unreadable {
  decreases (@tokens.size - @at, 1)
  claim if succeeds { @at > old @at }

  if @next().symbol is :plus | :minus {
    sign = @advance()
    return signed(sign, @term())
  }

  var term = @factor()
  loop {
    operator = @next()
    match operator.symbol {
      :times | :divided_by => _ = @advance()
      :letter(_) | :open => {}
      :number(_) => fail blame(operator, :missing_operator)
      else => return term
    }

    factor = @factor()
    form: Form = if operator.symbol is :divided_by {
      :quotient(term, factor)
    } else {
      :product(term, factor)
    }

    term = Expression { span: term.span.through(factor.span), form }
  }
}

fn Parser.factor(edit self) -> Expression fails Unreadable {
  decreases (@tokens.size - @at, 0)
  claim if succeeds { @at > old @at }

  token = @advance()
  match token.symbol {
    :number(number) => Expression { span: token.span, form: :number(number) }
    :letter(_) => Expression { span: token.span, form: :unknown }
    :plus | :minus => signed(token, @factor())
    :open => {
      inner = @sum()
      close = @advance()
      if close.symbol is not :close { fail blame(token, :unclosed_bracket) }
      Expression { span: token.span.through(close.span), form: :bracket(inner) }
    }
    else => fail blame(token, :missing_term)
  }
}

fn Parser.next(self) -> Token { @tokens[@at] }

fn Parser.advance(edit self) -> Token {
  token = @next()
  if token.symbol is not :end { @at += 1 }
  token
}

fn signed(sign: Token, inner: Expression) -> Expression {
  form: Form = if sign.symbol is :minus { :minus(inner) } else { :plus(inner) }
  Expression { span: sign.span.through(inner.span), form }
}

fn blame(token: Token, trouble: Trouble) -> Unreadable { Unreadable { trouble, span: token.span } }
