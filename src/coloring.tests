import ./samples { Oddity, fitted, fitted_in_color, only, write }

fn recolored(art: Str, has_ice: Bool = false) -> Text {
  fitted_in_color(art, only("abc?\u{301}\u{feff}"), has_ice)
}

test "one number that the screen doesn't know has every code rewritten" {
  expect recolored("^[31ma^[31mb^[37mc") == "^[31ma^[31mb^[37mc"
  expect recolored("^[31ma^[31mb^[37mc^[39m") == "^[0;31;40mab^[0mc"
  expect recolored("^[38;5;1ma") == "^[0;31;40ma^[0m"
  expect recolored("^[22m") == ""
}

test "colors last across rows, each of which starts and ends plain" {
  expect recolored("^[5;91ma\r\n\nb\n") == "^[0;1;5;31;40ma^[0m\r\n\n^[0;1;5;31;40mb^[0m\n"
  expect recolored("^[91m\u{feff}a") == "\u{feff}^[0;1;31;40ma^[0m"
}

test "a code inside a character applies from the next, and not to its padding" {
  expect recolored("a^[91m\u{301}b") == "a\u{301}^[0;1;31;40mb^[0m"
  expect recolored("^[104m猫^[41m\t^[0m ") == "^[0;37;44m? ^[0;37;41m      ^[0m "
}

test "with ice, a bright background is written as 5" {
  expect recolored("^[104ma^[5;44mb^[48;5;4mc", has_ice: true) == "^[0;5;37;44mab^[0;37;44mc^[0m"
}

test "codes never change the drawing, wherever they are" (
  oddities: List<Oddity>,
  set: List<Oddity>,
  places: List<u8>,
) {
  (text, screen, code) = (write(oddities), only(write(set)), each("^[41m", "^[101m"))
  var pieces = text.char_list().map(char => "{char}")
  for place in places { pieces.insert(place % (pieces.size + 1), code) }

  var output = fitted_in_color(pieces.join(""), screen)
  for known in ["^[41m", "^[0;37;41m", "^[0m"] { output = output.replace(known, "") }
  expect output == fitted(text, screen)
}
