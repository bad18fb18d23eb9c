import ./glossary { Glossary }
import ./samples { only }

fn found(cell: Str, among: Str) -> Char? { find(cell.char_list(), only(among)) }

test "a letter keeps as much of itself as the target allows" {
  expect found("e\u{301}", "Eeé") == 'é'
  expect found("é", "Ee") == 'e'
  expect found("é", "E") == 'E'
  expect found("ø", "O") == 'O'
  expect found("\u{ff21}", "A") == 'A'
  expect found("\u{a0}", "") == ' '
}

test "blocks and Braille keep their darkness" {
  expect found("▛", "#█░") == '█'
  expect found("▛", "#.") == '#'
  expect found("⠁", "█▒░") == '░'
  expect found("⣿", "█▒░") == '█'
  expect found("\u{2800}", "█▒░") == ' '
}

test "nothing misleading is offered" {
  expect found("½", "12/") is none
  expect found("¨", "a") is none
  expect found("猫", "a?") is none
}

test "a substitute is one column wide" (cell: Text, among: Text) {
  if found(cell, "{among}{cell}") is some(char) { expect unicode.char_width(char) == 1 }
}

test "≠ doesn't become =" { expect found(each("≠", "=\u{338}"), "=") is none }

test "no sign that denies something becomes one that doesn't" {
  // These run from ASCII to the last block of mathematical signs.
  chars = List.filled_by(0x2b00, code => Char.of(u32(code)) else panic("it's below the surrogates"))
  known = Glossary.look_up(chars)
  denials = chars.filter(
    char => known.describe(char).words().any(word => word is "NOT" | "NEITHER" | "NEGATED")
  )
  others = only(Text.from_chars(chars.filter(char => not denials.has(char))))
  expect denials.has('≠')
  expect denials.filter(char => find([char], others) is not none) == []
}
