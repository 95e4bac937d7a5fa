import ../reading/reader { read_problem }
import ./draft { start_from }

fn after(move: fn(Start) -> Step?, text: Str) -> Text? {
  move(try start_from(read_problem(text)))?.line.text
}

expect after(simplify, "2*3x - -4 = 6/4") == "6x + 4 = 3/2"
expect after(simplify, "x = 7/(-3)") == "x = −7/3"
expect after(simplify, "3*X + (-4) = 1/2x") is none

expect after(expand, "5 - 2(x - 3) = 4(x + 1)") == "5 − 2x + 6 = 4(x + 1)"
expect after(expand, "1 = -(x - 3)") == "1 = −x + 3"
expect after(expand, "3[2 - (x + 1)] = 0") == "6 − 3(x + 1) = 0"
expect after(expand, "0.2(x + 3) = 1") == "0.2x + 0.6 = 1"
expect after(expand, "(x + 1)/2 = 3") is none

expect after(clear_denominators, "(x + 1)/4 - (x - 3)/6 < 2") == "3(x + 1) − 2(x − 3) < 24"
expect after(clear_denominators, "0.5x + 0.25 = 1") == "50x + 25 = 100"
expect after(clear_denominators, "0.5x = 1/3") == "3x = 2"
expect after(clear_denominators, "2x = 1") is none

expect after(combine, "5 - 2x + 6 = x + 3x") == "11 − 2x = 4x"
expect after(combine, "2x - 2x + 6 = 5 - 5") == "6 = 0"
expect after(combine, "0x = 0") == "0 = 0"
expect after(combine, "2x + 1 = 0") is none
