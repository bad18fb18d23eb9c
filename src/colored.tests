import ./picture { ControlCharacter, Place }
import ./samples { escaped, fitted_in_color, only }

test "a bad code is refused at its place, to which good codes add nothing" {
  bad = each("^[2C", "^[4m", "^[31", "^^[0m[31m")
  expect Colored.parse(escaped("^[31m┌\n^[32m猫^[m{bad}")) fails ControlCharacter {
    place: Place { row: 1, column: 2 },
    char: '\u{1b}',
  }
}

test "codes that the screen knows stay where they were" {
  expect fitted_in_color("^[01m^[m╭^[31m\r^[5m\n^[32m\n★^[44m╮\n^[0m", only("┌┐*"))
    == "^[01m^[m┌^[31m\r^[5m\n^[32m\n*^[44m┐\n^[0m"
  expect fitted_in_color("e^[31m\u{301}★", only("e\u{301}*")) == "e^[31m\u{301}*"
  expect fitted_in_color("^[1m\u{feff}^[5m\u{200b}^[31ma", only("\u{200b}a"))
    == "^[1m^[5m\u{200b}^[31ma"
}

test "a code inside a replaced character follows the substitute and its padding" {
  expect fitted_in_color("e^[31m\u{301}a", only("éa")) == "é^[31ma"
  expect fitted_in_color("👩^[41m\u{200d}^[1m💻a", only("?a")) == "? ^[41m^[1ma"
  expect fitted_in_color("^[41m\t^[42m猫^[0m", only("?")) == "^[41m        ^[42m? ^[0m"
}

test "a code inside a character that loses an invisible part still applies from the next" {
  expect fitted_in_color("e\u{200b}^[31m\u{301}a", only("ea\u{301}")) == "e^[31m\u{301}a"
  expect fitted_in_color("\u{200c}^[31m\u{e33}a", only("\u{e33}a")) == "^[31m\u{e33}a"
}
