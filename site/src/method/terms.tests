import ../reading/reader { read_line }

fn rewritten(side: Str) -> Text {
  sides = read_line("{side} = 0", 'x').sides() else panic("it has sides")
  written_sum(terms_of(sides.left), 'x')
}

test "terms keep the notation that they were typed in" {
  side = each("2x/3 − x + 1/2", "−(1/2)(x + 4)", "0.25x − 1.5", "3(x − 2(x + 1))/4", "(x − 1)/2")
  expect rewritten(side) == side
}

expect rewritten("2*3x - -4") == "6x + 4"
expect rewritten("x(2 + 1) + (2 + 3)*4") == "3x + 4(2 + 3)"
expect rewritten("(2 + 3)(x + 1)") == "5(x + 1)"
expect rewritten("(x + 1)/(-2) + 4/6") == "−(x + 1)/2 + 2/3"
expect rewritten("0.5x/3") == "x/6"

type Sketch = number(Amount) | unknown(Amount) | bracket(Amount, Sketch, Sketch)
data Amount { top: i16, bottom: u8, notation: Notation }

fn sketched(sketch: Sketch) -> Term {
  (amount, body) = match sketch {
    :number(own) => (own, Body.one)
    :unknown(own) => (own, Body.unknown)
    :bracket(own, a, b) => (own, Body.bracket([sketched(a), sketched(b)]))
  }

  coefficient = whole(amount.top).over(whole(Int(amount.bottom) + 1))
  span = Span { from: 0, to: 0 }
  Term { coefficient, body, notation: amount.notation, span, body_span: span }
}

// Leaves out how and where the term was written.
fn bare(term: Term) -> Term {
  body: Body = if term.body is :bracket(inside) { :bracket(inside.map(bare)) } else { term.body }
  span = Span { from: 0, to: 0 }
  Term { coefficient: term.coefficient, body, span, body_span: span }
}

test "terms that are written out read back the same" (first: Sketch, second: Sketch) {
  terms = [first, second].map(sketched)
  sides = read_line("{written_sum(terms, 'n')} = 0", 'n').sides() else panic("it has sides")
  expect terms_of(sides.left).map(bare) == terms.map(bare)
}
