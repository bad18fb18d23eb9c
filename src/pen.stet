// What the numbers in a color code mean.
import ./color { Color, Look }

// Only a basic color can be brightened.
type Ink = basic(Basic) | exact(Color)
type Basic = u8 where it < 8

// What the codes so far have set. It starts plain.
pub type Pen {
  foreground: Ink = :basic(color.gray),
  background: Ink = :basic(color.black),
  is_bright: Bool = false,
  blinks: Bool = false,
  is_swapped: Bool = false,
}

pub fn Pen.new() -> Pen { Pen {} }

// Returns the pen after one code, or none if its numbers aren't understood.
pub fn Pen.after(self, numbers: [u8]) -> Pen? {
  var next = self, rest = numbers
  while not rest.is_empty() {
    number = rest[0]
    rest = rest[1..]
    match number {
      0 => next = Pen {}
      1 | 22 => next.is_bright = number == 1
      5 | 25 => next.blinks = number == 5
      7 | 27 => next.is_swapped = number == 7
      30..=37 => next.foreground = :basic(number - 30)
      40..=47 => next.background = :basic(number - 40)
      39 => next.foreground = :basic(color.gray)
      49 => next.background = :basic(color.black)
      90..=97 => next.foreground = :exact(Color.numbered(number - 90 + 8))
      100..=107 => next.background = :exact(Color.numbered(number - 100 + 8))
      38 | 48 => {
        (chosen, size) = try extended_color(rest)
        if number == 38 {
          next.foreground = :exact(chosen)
        } else {
          next.background = :exact(chosen)
        }

        rest = rest[size..]
      }
      else => return none
    }
  }

  next
}

// Reads what follows a 38 or a 48, and says how many numbers that took.
fn extended_color(numbers: [u8]) -> (Color, Int)? {
  match numbers {
    [5, number, ..] => (Color.numbered(number), 2)
    [2, red, green, blue, ..] => (Color { red, green, blue }, 4)
    else => none
  }
}

// With iCE colors, the code for blinking brightens the background instead.
pub fn Pen.look(self, has_ice: Bool) -> Look {
  front = @foreground.color(@is_bright)
  back = @background.color(@blinks and has_ice)
  (foreground, background) = if @is_swapped { (back, front) } else { (front, back) }
  Look { foreground, background, blinks: @blinks and not has_ice }
}

fn Ink.color(self, is_bright: Bool) -> Color {
  match self {
    :basic(number) => Color.numbered(if is_bright { number + 8 } else { number })
    :exact(exact) => exact
  }
}
