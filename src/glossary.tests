import ./shape { Side, Style, Weight }

fn box_drawing_block() -> List<Char> {
  List.filled_by(128, at => Char.of(u32(0x2500 + at)) else panic("the block has no gaps"))
}

fn with_arm(side: Side, weight: Weight) -> Text {
  known = Glossary.look_up(box_drawing_block())
  Text.from_chars(box_drawing_block().filter(char => known.drawn_shape(char)?.arm(side) == weight))
}

test "every name in the Box Drawing block is understood, apart from the diagonals" {
  known = Glossary.look_up(box_drawing_block())
  for char in box_drawing_block() {
    if char is '\u{2571}' | '\u{2572}' | '╳' {
      expect known.reading(char) is :unreadable
    } else {
      expect known.reading(char) is :lines(_)
    }
  }
}

test "the arms are those that the eye sees" {
  expect with_arm(:up, :double) == "║╙╚╜╝╟╠╢╣╨╩╫╬"
  expect with_arm(:right, :double) == "═╒╔╘╚╞╠╤╦╧╩╪╬"
  expect with_arm(:down, :heavy) == "┃┇┋┎┏┒┓┟┠┢┣┧┨┪┫┰┱┲┳╁╂╅╆╈╉╊╋╏╻╽"
  expect with_arm(:left, :light) == "─┄┈┐┒┘┚┤┦┧┨┬┮┰┲┴┶┸┺┼┾╀╁╂╄╆╊╌╖╜╢╥╨╫╮╯╴╼"
}

// Each character, and then the initials of its up, down, left and right arms' weights.
const arms_by_eye: [u8] = embed "../test/arms.txt"

test "every arm in the Box Drawing block is the one that the eye sees" {
  known = Glossary.look_up(box_drawing_block())
  by_name = box_drawing_block().filter_map(char => {
    lines = try known.drawn_shape(char)
    initials = Side.all.map(side => lines.arm(side)?.name.first_bytes(1) else ".")
    "{char}{initials.join("")}"
  })

  expect by_name == arms_by_eye.utf8_lossy().words().map(entry => "{entry}")
}

fn in_style(style: Style) -> Text {
  known = Glossary.look_up(box_drawing_block())
  Text.from_chars(box_drawing_block().filter(char => known.drawn_shape(char)?.style == style))
}

test "the styles are those that the eye sees" {
  expect in_style(:arc) == "╭╮╯╰"
  expect in_style(:two_dashes) == "╌╍╎╏"
  expect in_style(:three_dashes) == "┄┅┆┇"
  expect in_style(:four_dashes) == "┈┉┊┋"
  expect in_style(:ascii) == ""
}

test "a character is described by its code and its name" {
  known = Glossary.look_up(['-', '\u{e000}', '\u{1fbae}'])
  expect known.describe('-') == "U+002D HYPHEN-MINUS"
  expect known.describe('\u{e000}') == "U+E000 (no name)"
  expect known.describe('\u{1fbae}') == "U+1FBAE BOX DRAWINGS LIGHT DIAGONAL DIAMOND"
  expect known.drawn_shape('-') is none and known.fitted_shape('-') is not none
}
