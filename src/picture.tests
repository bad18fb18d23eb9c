import ./samples { Oddity, write }

fn widths(text: Str) -> List<Int> { Picture.parse(text).rows.map(row => row.cells.size) }

test "rows keep their own lengths" {
  expect widths("") == []
  expect widths("┌─┐\n\r\nab") == [3, 0, 2]
}

test "a cell is a column of the screen" {
  expect widths("e\u{301}\n猫!\n👩‍💻\nab\tc\n\u{feff}a\u{200b}") == [1, 3, 2, 9, 1]

  picture = Picture.parse("猫│")
  expect picture.char_at(Place { row: 0, column: 1 }) is none
  expect picture.char_at(Place { row: 0, column: 2 }) == '│'
  expect picture.char_at(Place { row: -1, column: 0 }) is none
}

test "a control character is refused, with its place" {
  expect Picture.parse("a\n猫\u{1b}[0m") fails ControlCharacter {
    place: Place { row: 1, column: 2 },
    char: '\u{1b}',
  }

  expect Picture.parse("a\rb") fails ControlCharacter { char: '\r', .. }
}

test "a picture is written as it was read" (text: Text) {
  if text.replace("\r\n", "\n").char_list().any(char => char != '\n' and is_control(char)) {
    expect Picture.parse(text) fails ControlCharacter { .. }
  } else {
    expect Picture.parse(text).text() == text
  }
}

test "a box-drawing character always begins its cell" (art: List<Oddity>) {
  for row in Picture.parse(write(art)).rows {
    hidden = row.lead + row.cells.flat_map(cell => copy cell.last_items(max(cell.size - 1, 0)))
    expect not hidden.any(char => char is '─'..='╿')
  }
}
