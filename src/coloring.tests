import ./fit
import ./samples { Oddity, escaped, glossary_for, only, write }

fn fitted(text: Str, has_ice: Bool = false) -> Text {
  (art, screen) = (Colored.parse(escaped(text)), only("abc?\u{301}\u{feff}"))
  redrawn = fit.fit(art.picture, screen, glossary_for(text, screen))
  Coloring(art, has_ice).apply(art, redrawn).text().replace("\u{1b}", "^")
}

test "one number that the screen doesn't know has every code rewritten" {
  expect fitted("^[31ma^[31mb^[37mc") == "^[31ma^[31mb^[37mc"
  expect fitted("^[31ma^[31mb^[37mc^[39m") == "^[0;31;40mab^[0mc"
  expect fitted("^[38;5;1ma") == "^[0;31;40ma^[0m"
  expect fitted("^[22m") == ""
}

test "colors last across rows, each of which starts and ends plain" {
  expect fitted("^[5;91ma\r\n\nb\n") == "^[0;1;5;31;40ma^[0m\r\n\n^[0;1;5;31;40mb^[0m\n"
  expect fitted("^[91m\u{feff}a") == "\u{feff}^[0;1;31;40ma^[0m"
}

test "a code inside a character applies from the next, and not to its padding" {
  expect fitted("a^[91m\u{301}b") == "a\u{301}^[0;1;31;40mb^[0m"
  expect fitted("^[104m猫^[41m\t^[0m ") == "^[0;37;44m? ^[0;37;41m      ^[0m "
}

test "with ice, a bright background is written as 5" {
  expect fitted("^[104ma^[5;44mb^[48;5;4mc", has_ice: true) == "^[0;5;37;44mab^[0;37;44mc^[0m"
}

test "codes never change the drawing, wherever they are" (
  oddities: List<Oddity>,
  set: List<Oddity>,
  places: List<u8>,
) {
  (text, screen, code) = (write(oddities), only(write(set)), escaped(each("^[41m", "^[101m")))
  var pieces = text.char_list().map(char => "{char}")
  for place in places { pieces.insert(place % (pieces.size + 1), code) }

  art = Colored.parse(pieces.join(""))
  redrawn = fit.fit(art.picture, screen, glossary_for(text, screen))
  var output = Coloring(art, has_ice: false).apply(art, redrawn).text()
  for known in ["^[41m", "^[0;37;41m", "^[0m"] { output = output.replace(escaped(known), "") }
  expect output == samples.fitted(text, screen)
}
