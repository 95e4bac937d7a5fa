import ../reading/reader { read_line }

fn rewritten(side: Str) -> Text {
  sides = read_line("{side} = 0", 'x').sides() else panic("it has sides")
  written_sum(terms_of(sides.left), 'x')
}

test "terms keep the notation that they were typed in" {
  side = each("2x/3 − x + 1/2", "−(1/2)(x + 4)", "0.25x − 1.5", "3(x − 2(x + 1))/4", "(x − 1)/2")
  expect rewritten(side) == side
}

expect rewritten("2*3x - -4") == "6x + 4"
expect rewritten("x(2 + 1) + (2 + 3)*4") == "3x + 4(2 + 3)"
expect rewritten("(2 + 3)(x + 1)") == "5(x + 1)"
expect rewritten("(x + 1)/(-2) + 4/6") == "−(x + 1)/2 + 2/3"
expect rewritten("0.5x/3") == "x/6"
