pub table Example | title: Str      | typed: Str {
  brackets        | "Brackets"      | "3(x - 2) + 4 = x/2 + 8"
  fractions       | "Fractions"     | "(x + 1)/2 - (x - 3)/5 = 2"
  inequality      | "An inequality" | "5 - 2(x + 1) > x + 12"
  decimals        | "Decimals"      | "0.4x + 1.5 <= 2.9"
  impossible      | "Impossible?"   | "2(x + 3) = 2x + 5"
  identity        | "Always true?"  | "4(x - 1) + 6 = 2(2x + 1)"
}

pub const sample_homework = """
  Q1. 7 - 2(x - 3) = x + 4
  7 - 2x - 6 = x + 4
  1 - 2x = x + 4
  -3x = 3
  x = -1

  Q2. x/2 + 1 > x - 2
  x + 2 > 2x - 4
  -x > -6
  x > 6

  Q3. (2x + 1)/3 = 5
  2x + 1 = 15
  2x = 14
  x = 7
  """
