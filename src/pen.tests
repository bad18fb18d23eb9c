fn shown(numbers: [u8], has_ice: Bool = false) -> Text {
  look = Pen().after(numbers)?.look(has_ice) else return "refused"
  "{look.foreground} on {look.background}{if look.blinks { ", blinking" } else { "" }}"
}

test "each way to name a color" {
  expect shown([]) == "#aaaaaa on #000000"
  expect shown([33, 44]) == "#aa5500 on #0000aa"
  expect shown([90, 107]) == "#555555 on #ffffff"
  expect shown([38, 5, 9, 48, 5, 51]) == "#ff5555 on #00ffff"
  expect shown([38, 2, 0, 1, 7, 48, 2, 38, 5, 255, 5]) == "#000107 on #2605ff, blinking"
}

test "everything can be turned off, together or by itself" {
  expect shown([1, 5, 7, 31, 42, 0]) == shown([])
  expect shown([1, 5, 7, 31, 42, 22, 25, 27, 39, 49]) == shown([])
}

test "1 brightens only a plain or basic foreground, whichever comes first" {
  expect shown([1]) == "#ffffff on #000000"
  expect shown([1, 31, 41]) == "#ff5555 on #aa0000"
  expect shown([92, 39, 1]) == "#ffffff on #000000"
  expect shown([1, 38, 5, 1]) == "#aa0000 on #000000"
  expect shown([1, 91, 22]) == "#ff5555 on #000000"
}

test "7 swaps the colors after brightening" {
  expect shown([7, 1, 33, 44]) == "#0000aa on #ffff55"
  expect shown([7, 5, 33, 44], has_ice: true) == "#5555ff on #aa5500"
}

test "with ice, 5 brightens only a plain or basic background" {
  expect shown([5], has_ice: true) == "#aaaaaa on #555555"
  expect shown([5, 41], has_ice: true) == "#aaaaaa on #ff5555"
  expect shown([5, 48, 5, 1], has_ice: true) == "#aaaaaa on #aa0000"
}

test "any other number is refused, and so is an unfinished color" {
  number = u8(each(0..256))
  is_listed = number is 0 | 1 | 5 | 7 | 22 | 25 | 27 | 30..=37 | 39..=47 | 49 | 90..=97 | 100..=107
  expect (shown([number]) != "refused") == is_listed
  expect shown([38, number]) == "refused"
  expect (shown([48, number, 0, 0]) != "refused") == (number == 5)
}
