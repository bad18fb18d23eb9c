fn numbered(number: u8) -> Text { "{Color.numbered(number)}" }

test numbered {
  3   => "#aa5500"
  15  => "#ffffff"
  16  => "#000000"
  51  => "#00ffff"
  67  => "#5f87af"
  199 => "#ff00af"
  188 => "#d7d7d7"
  231 => "#ffffff"
  232 => "#080808"
  255 => "#eeeeee"
}

fn from_hex(hex: u32) -> Color {
  [_, red, green, blue] = hex.be_bytes()
  Color { red, green, blue }
}

fn on_screen(foreground: u32, background: u32, has_ice: Bool = false) -> (Int, Int) {
  look = Look { foreground: from_hex(foreground), background: from_hex(background), blinks: false }
  shown = look.fit(has_ice)
  (shown.foreground, shown.background)
}

test "each color becomes the nearest of the screen's" {
  expect on_screen(0xff8000, 0x000080) == (3, 4)
  expect on_screen(0x00ffff, 0x101010) == (14, 0)
}

test "a background loses its brightness after the nearest is found, unless the screen has ice" {
  expect on_screen(0xffffff, 0x555555) == (15, 0)
  expect on_screen(0x000000, 0xffff55) == (0, 3)
  expect on_screen(0x000000, 0xffff55, has_ice: true) == (0, 11)
}

test "a foreground matches its background only if it did before" {
  expect on_screen(0xff5555, 0xff5555) == (1, 1)
  expect on_screen(0x262626, 0x000000) == (8, 0)
  expect on_screen(0xaa0000, 0xff5555) == (3, 1)
}

test "the lower number wins a tie" {
  expect on_screen(0xffffff, 0x550000) == (15, 0)
  expect on_screen(0x5500aa, 0x000000) == (4, 0)
  expect on_screen(0x5500aa, 0x0000aa) == (5, 4)
}
