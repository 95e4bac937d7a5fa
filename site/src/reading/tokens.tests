import ./signs { has_relation }

test "has_relation knows the same signs as the tokens do" {
  for code in 0..0x3000 {
    char = Char.of(code) else panic("these are all characters")
    expect has_relation("a {char} b") == (symbol_of(char) is some(:relation(_)))
  }
}
