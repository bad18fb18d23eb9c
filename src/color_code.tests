import ./samples { escaped }

fn codes_of(text: Str) -> List<(Int, List<u8>)> {
  take_out(escaped(text).char_list()).1.map(code => (code.at, code.numbers))
}

test "a code takes no room, and a missing number is 0" {
  expect codes_of("^[m猫^[;031;m^[38;5;mb") == [(0, [0]), (1, [0, 31, 0]), (1, [38, 5, 0])]
  expect codes_of("^[{"0".repeat(40)}1m") == [(0, [1])]
}

test "any other escape stays in the text" {
  other = each(
    "^[2C",
    "^]0m",
    "^[4m",
    "^[38;5;256m",
    "^[38:5:1m",
    "^[+1m",
    "^[ 1m",
    "^[\u{661}m",
    "^[18446744073709551617m",
    "^",
    "^[",
    "^[31",
    "^[3\n1m",
    "^[38;2;1;2m",
    "a[1m",
    "\u{9b}1m",
  )
  chars = escaped(other).char_list()
  expect take_out(chars) == (chars, [])
}

table Scrap | written: Str {
  code      | "^[1;31m"
  start     | "^["
  digit     | "1"
  separator | ";"
  end       | "m"
  wide      | "猫"
}

test "codes go back where they were" (scraps: List<Scrap>) {
  chars = escaped(scraps.map(scrap => scrap.written).join("")).char_list()
  (uncolored, codes) = take_out(chars)
  expect put_in(uncolored, codes) == chars
}

test "the code for each look that a screen has reads back as that look" {
  has_ice = each(false, true)
  for foreground in 0..16 {
    for attribute in 0..16 {
      // The background's top bit either brightens it or blinks.
      (background, blinks) = if has_ice {
        (attribute, false)
      } else {
        (attribute % 8, attribute >= 8)
      }

      look = ScreenLook { foreground: u8(foreground), background: u8(background), blinks }
      code = Code.showing(look, 0)
      expect take_out(code.written) == ([], [code]) and code.is_known()
      expect Pen().after(code.numbers)?.look(has_ice) == color.Look {
        foreground: color.screen_colors[foreground],
        background: color.screen_colors[background],
        blinks,
      }
    }
  }
}
