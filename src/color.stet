// The old screen's sixteen colors, and how other colors are fitted to them.

pub data Color { red: u8, green: u8, blue: u8 }

pub Color is Shown {
  fn text(self) -> Text { "#{Int(@red).hex(2)}{Int(@green).hex(2)}{Int(@blue).hex(2)}" }
}

// The number of one of the screen's colors. 8 to 15 are the bright forms of 0 to 7.
pub type ScreenColor = u8 where it < 16

pub const screen_colors = [
  Color { red: 0x00, green: 0x00, blue: 0x00 },
  Color { red: 0xaa, green: 0x00, blue: 0x00 },
  Color { red: 0x00, green: 0xaa, blue: 0x00 },
  Color { red: 0xaa, green: 0x55, blue: 0x00 },
  Color { red: 0x00, green: 0x00, blue: 0xaa },
  Color { red: 0xaa, green: 0x00, blue: 0xaa },
  Color { red: 0x00, green: 0xaa, blue: 0xaa },
  Color { red: 0xaa, green: 0xaa, blue: 0xaa },
  Color { red: 0x55, green: 0x55, blue: 0x55 },
  Color { red: 0xff, green: 0x55, blue: 0x55 },
  Color { red: 0x55, green: 0xff, blue: 0x55 },
  Color { red: 0xff, green: 0xff, blue: 0x55 },
  Color { red: 0x55, green: 0x55, blue: 0xff },
  Color { red: 0xff, green: 0x55, blue: 0xff },
  Color { red: 0x55, green: 0xff, blue: 0xff },
  Color { red: 0xff, green: 0xff, blue: 0xff },
]

const cube_levels: [u8; 6] = [0, 95, 135, 175, 215, 255]

// After the screen's colors come xterm's: a cube with six levels on each side, and then 24 grays.
pub fn Color.numbered(number: u8) -> Color {
  if number < 16 { return screen_colors[number] }
  if number >= 232 {
    level = 8 + 10 * (number - 232)
    return Color { red: level, green: level, blue: level }
  }

  at = number - 16
  Color { red: cube_levels[at / 36], green: cube_levels[at / 6 % 6], blue: cube_levels[at % 6] }
}

// How a character looks in the art, and on the old screen.
pub data Look { foreground: Color, background: Color, blinks: Bool }
pub data ScreenLook { foreground: ScreenColor, background: ScreenColor, blinks: Bool }

pub const black: ScreenColor = 0
pub const gray: ScreenColor = 7
pub const plain = ScreenLook { foreground: gray, background: black, blinks: false }

// Only a screen with iCE colors has bright backgrounds.
pub fn Look.fit(self, has_ice: Bool) -> ScreenLook {
  // Nothing vanishes, and nothing that was hidden appears.
  claim (screen_colors[result.foreground] == screen_colors[result.background])
    == (@foreground == @background)
  claim has_ice or result.background < 8
  claim result.blinks == @blinks

  claim is_nearest(result.background, @background, none)
    or (not has_ice and is_nearest(result.background + 8, @background, none))
  claim @foreground == @background or is_nearest(result.foreground, @foreground, result.background)

  closest = nearest(@background, none)
  background: ScreenColor = if has_ice { closest } else { closest % 8 }
  foreground = if @foreground == @background {
    background
  } else {
    nearest(@foreground, background)
  }

  ScreenLook { foreground, background, blinks: @blinks }
}

// The lower number wins a tie.
fn nearest(wanted: Color, excluded: ScreenColor?) -> ScreenColor {
  claim is_nearest(result, wanted, excluded)

  var best: ScreenColor = if excluded == 0 { 1 } else { 0 }
  for at, candidate in screen_colors {
    number: ScreenColor = u8(at)
    if number != excluded and distance(wanted, candidate) < distance(wanted, screen_colors[best]) {
      best = number
    }
  }

  best
}

fn distance(one: Color, other: Color) -> Int {
  red = Int(one.red) - other.red
  green = Int(one.green) - other.green
  blue = Int(one.blue) - other.blue
  red * red + green * green + blue * blue
}

// The rest says what nearest means, for the claims.

spec fn is_nearest(found: Int, wanted: Color, excluded: ScreenColor?) -> Bool {
  0 <= found < 16 and u8(found) != excluded and every other in 0..16 {
    ours = squared_gap(wanted, screen_colors[found])
    theirs = squared_gap(wanted, screen_colors[other])
    u8(other) == excluded or ours < theirs or (ours == theirs and found <= other)
  }
}

spec fn squared_gap(one: Color, other: Color) -> Int {
  square(one.red - other.red) + square(one.green - other.green) + square(one.blue - other.blue)
}

spec fn square(number: Int) -> Int { number * number }
