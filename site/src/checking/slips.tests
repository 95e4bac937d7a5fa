import ../reading/reader { read_line }

// Gives the cause, and then what's pointed at in each line.
fn guessed(before: Str, after: Str) -> Text? {
  slip = try likely_slip(read_line(before, 'x'), read_line(after, 'x'))
  "{slip.cause.name} [{quoted(before, slip.before)}] [{quoted(after, slip.after)}]"
}

fn quoted(text: Str, parts: [Span]) -> Text { parts.map(it => text[it.from..it.to]).join(", ") }

expect guessed("-2x < 6", "x < -3") == "not_reversed [<] [<]"
expect guessed("3 <= x", "x <= 3") == "not_reversed [<=] [<=]"
expect guessed("2x < -6", "x > -3") == "needlessly_reversed [<] [>]"
expect guessed("2x <= 6", "x < 3") == "relation_changed [<=] [<]"
expect guessed("-2x > 6", "x = -3") == "relation_changed [>] [=]"

expect guessed("3x + 5 = 20", "3x = 20 + 5") == "crossed_unchanged [+ 5] [+ 5]"
expect guessed("3x + 5 = 20", "3x = 25") == "crossed_unchanged [+ 5] []"
expect guessed("5x + 3 = 2x + 9", "7x = 12") == "crossed_unchanged [+ 3, 2x] []"
expect guessed("2x + 1 = 2x + 3", "4x + 1 = 3") == "crossed_unchanged [2x] []"

expect guessed("5 - 2(x - 3) = 1", "5 - 2x - 6 = 1") == "minus_before_bracket [- 3] [- 6]"

expect guessed("9 - (x + 2 - 4x) = 1", "9 - x + 2 - 4x = 1")
  == "minus_before_bracket [+ 2, - 4x] []"

expect guessed("x/2 - (x - 3)/5 = 2", "5x - 2x - 6 = 20") == "minus_before_bracket [- 3] [- 6]"
expect guessed("3(x - 2) = 9", "3x - 2 = 9") == "partly_expanded [- 2] []"

expect guessed("3x = -15", "x = 5") == "sign_lost [-15] [5]"
expect guessed("-2x < 6", "x < 3") == "sign_lost [-2x] [x]"
expect guessed("2x - 5x + 1 = 7", "3x + 1 = 7") == "wrong_sign [] [3x]"
expect guessed("x = 3 - 7", "x = 4") == "wrong_sign [] [4]"

// Slips of arithmetic aren't blamed on a sign.
expect guessed("3x + 5 = 20", "3x = 14") is none
expect guessed("2x + 1 = -2x + 13", "0 = 7") is none
expect guessed("2x = 6", "no solution") is none

test "the longest lines are searched, though every term fits the slip" {
  ones = "+1".repeat(78)
  expect guessed("x{ones}=1", "x{ones}=3") is not none
}
