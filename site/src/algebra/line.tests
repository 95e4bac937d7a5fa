import ./expression { Form }
import ./fraction { whole }
import ./solutions { Bound }

const nowhere = Span { from: 0, to: 0 }

fn node(form: Form) -> Expression { Expression { span: nowhere, form } }

fn below_three(left: Form) -> Line {
  right = node(:number(whole(3)))
  sides = Comparison { left: node(left), relation: :less, relation_span: nowhere, right }
  Line("", 'x', :comparison(sides))
}

test "x/(−2) < 3 is solved by x > −6" {
  line = below_three(:quotient(node(:unknown), node(:number(whole(-2)))))
  expect line.solutions == :bounded(Bound { relation: :greater, value: whole(-6) })
}

test "what isn't linear is refused" {
  (x, zero) = (node(:unknown), node(:number(whole(0))))
  expect below_three(:product(x, x)) fails :unknown_squared(_)
  expect below_three(:quotient(x, x)) fails :unknown_in_divisor(_)
  expect below_three(:quotient(x, zero)) fails :zero_divisor(_)
}
