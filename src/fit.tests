import unicode
import ./samples { Oddity, fitted, only, page, write }

test "a frame and its text are redrawn" {
  art = "╭┄┄┄┄┄╮\n│café★│\n╰┄┄┄┄┄╯\n"
  expect fitted(art, page("cp437")) == "┌─────┐\n│café*│\n└─────┘\n"
  expect fitted(art, page("ascii")) == "+-----+\n|cafe*|\n+-----+\n"
}

test "what follows a wide character or a tab stays in its column" {
  expect fitted("\u{feff}猫e\u{301}\t│\r\n", page("cp437")) == "? é\t│\r\n"
  expect fitted("猫a\t│", only("猫|")) == "猫      |"
}

// Measures text as a terminal would, with no help from Picture.
fn line_widths(text: Str) -> List<Int> {
  text.split('\n').map(line => {
    var width = 0
    for at, part in line.split('\t').list() {
      if at > 0 { width = (width + 1).round_up(8) }
      width += unicode.display_width(part)
    }

    width
  })
}

test "the output has the same rows and columns, in the target's characters" (
  art: List<Oddity>,
  set: List<Oddity>,
) {
  screen = only(write(set))
  output = fitted(write(art), screen)
  expect line_widths(output) == line_widths(write(art))
  expect output.char_list().all(char => char is '\r' | '\n' or screen.has(char))
}

test "art that fits comes back byte for byte" (art: List<Oddity>, others: List<Oddity>) {
  expect fitted(write(art), only(write(art + others))) == write(art)
}
