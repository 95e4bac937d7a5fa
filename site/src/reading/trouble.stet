// The reasons that a line can't be read, and what to tell the student about each.
import ../algebra/expression { Span }

pub const max_characters = 160

pub data Unreadable { trouble: Trouble, span: Span }

pub type Trouble =
  | empty
  | too_long
  | strange_symbol(Char)
  | power
  | bad_number
  | second_letter(unknown: Char)
  | no_unknown
  | no_relation
  | second_relation
  | second_inequality
  | nothing_above
  | missing_term
  | missing_operator
  | unclosed_bracket
  | unopened_bracket
  | unknown_squared
  | unknown_in_divisor
  | zero_divisor
  | unclear_label

pub fn Trouble.message(self) -> Text {
  match self {
    :empty => "Type an equation or an inequality, such as 2(x + 1) = 7."
    :too_long => "A line can have at most {max_characters} characters."
    :strange_symbol(symbol) => "“{symbol}” can’t be used here. Write numbers like 12, 0.5 or 3/4, and join the sides with =, <, >, <= or >=."
    :power => "Powers can’t be used here. This page is for linear problems."
    :bad_number => "That number has a stray decimal point."
    :second_letter(unknown) => "Use just one letter. The unknown here is {unknown}."
    :no_unknown => "There’s nothing to solve for. Use a letter, such as x."
    :no_relation => "A line needs two sides, joined by =, <, >, <= or >=."
    :second_relation => "A problem can have only one =, <, >, <= or >=."
    :second_inequality => "A line can have only one <, >, <= or >=."
    :nothing_above => "A line that starts with = needs a readable equation or inequality just above it, to run on from."
    :missing_term => "A number, the unknown or a bracket is missing here."
    :missing_operator => "Put +, −, × or / before this number. For one and a half, write 3/2."
    :unclosed_bracket => "This bracket is never closed."
    :unopened_bracket => "This bracket was never opened."
    :unknown_squared => "This multiplies the unknown by itself, so it isn’t linear."
    :unknown_in_divisor => "This divides by the unknown, so it isn’t linear."
    :zero_divisor => "This divides by zero."
    :unclear_label => "It isn’t clear where the label ends and the line starts. Put a colon between them, as in “Step 1: 2x = 4”."
  }
}
