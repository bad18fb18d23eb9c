fn found(cell: Str, among: Str) -> Char? {
  target = Target.from_chars(" {among}".char_list()) else panic("it has a space")
  find(cell.char_list(), target)
}

test "a letter keeps as much of itself as the target allows" {
  expect found("e\u{301}", "Eeé") == 'é'
  expect found("é", "Ee") == 'e'
  expect found("é", "E") == 'E'
  expect found("ø", "O") == 'O'
  expect found("\u{ff21}", "A") == 'A'
  expect found("\u{a0}", "") == ' '
}

test "blocks and Braille keep their darkness" {
  expect found("▛", "#█░") == '█'
  expect found("▛", "#.") == '#'
  expect found("⠁", "█▒░") == '░'
  expect found("⣿", "█▒░") == '█'
  expect found("\u{2800}", "█▒░") == ' '
}

test "nothing misleading is offered" {
  expect found("½", "12/") is none
  expect found("¨", "a") is none
  expect found("猫", "a?") is none
}

test "a substitute is one column wide" (cell: Text, among: Text) {
  if found(cell, "{among}{cell}") is some(char) { expect unicode.char_width(char) == 1 }
}

test "≠ doesn't become =" { expect found(each("≠", "=\u{338}"), "=") is none }
