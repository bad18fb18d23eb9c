import random
import unicode
import ./samples { BoxCode, Oddity, fitted, only, page, tangle, write }

test "a frame and its text are redrawn" {
  art = "╭┄┄┄┄┄╮\n│café★│\n╰┄┄┄┄┄╯\n"
  expect fitted(art, page("cp437")) == "┌─────┐\n│café*│\n└─────┘\n"
  expect fitted(art, page("ascii")) == "+-----+\n|cafe*|\n+-----+\n"
}

test "what follows a wide character or a tab stays in its column" {
  expect fitted("\u{feff}猫e\u{301}\t│\r\n", page("cp437")) == "? é\t│\r\n"
  expect fitted("猫a\t│", only("猫|")) == "猫      |"
}

test "a line that needn't change keeps its accent when something else doesn't fit" {
  expect fitted("─\u{301}─ ★", only("─\u{301}*")) == "─\u{301}─ *"
  expect fitted("─\u{301}━ ─\u{e33}|", only("─\u{301}\u{e33}|")) == "─\u{301}─ ─\u{e33}|"
}

// Measures text as a terminal would, with no help from Picture.
fn line_widths(text: Str) -> List<Int> {
  text.split('\n').map(line => {
    var width = 0
    for at, part in line.split('\t').list() {
      if at > 0 { width = (width + 1).round_up(8) }
      width += unicode.display_width(part)
    }

    width
  })
}

test "the output has the same rows and columns, in the target's characters" (
  art: List<Oddity>,
  set: List<Oddity>,
) {
  screen = only(write(set))
  output = fitted(write(art), screen)
  expect line_widths(output) == line_widths(write(art))
  expect output.char_list().all(char => char is '\r' | '\n' or screen.has(char))
}

test "a substitute doesn't run into its neighbor to make one emoji" {
  expect fitted("☝\u{200b}🏽|", only("☝🏽|?")) == "?🏽|"
  expect fitted("👩\u{200d}ⓜ|", only("👩\u{200d}Ⓜ|?")) == "👩\u{200d}?|"
  expect fitted("👩\u{200b}🏽|", only("👩🏽|?")) == "? 🏽|"
  expect fitted("👩\u{200d}💻|", only("👩💻|?")) == "? |"
  expect fitted("♥\u{fe0f}|", only("♥|?")) == "♥ |"
}

test "a trimmed cell is tried against the next character as it was drawn" {
  expect fitted("👩\u{200b}🏽|", only("👩|?")) == "? ? |"
}

test "a substitute isn't tried against what its padding keeps off, or what the set lacks" {
  expect fitted("☝\u{fe0f}\u{200b}🏽|", only("☝🏽|?")) == "☝ 🏽|"
  expect fitted("☝\u{200b}🏽|", only("☝|?")) == "☝? |"
}

// Characters that Unicode may join to a neighbor, or that keep two of those apart.
const clinging = "☝🏽ⓜⓂ🇦\t\u{200b}\u{200d}\u{fe0f}\u{d4e}".char_list()

// Returns the rows whose width changes when they're fitted.
fn shifted(rows: [Text], screen: Target, known: Glossary) -> List<Text> {
  rows.filter(art => line_widths(fit(Picture.parse(art), screen, known).text()) != line_widths(art))
}

test "no row of four clinging characters changes width when the set lacks one of them" {
  lacking = each(clinging)
  screen = only(Text.from_chars(clinging.filter(char => char != lacking)))
  known = Glossary.look_up(clinging)
  pairs = clinging.flat_map(first => clinging.map(second => "{first}{second}"))
  rows = pairs.flat_map(left => pairs.map(right => left + right))
  expect shifted(rows, screen, known) == []
}

test "a longer row of clinging characters keeps its width, whatever the set lacks" (seed: u64) {
  var rng = random.new(seed)
  chars =
    clinging + "a1#─━ﾟष\u{94d}\u{301}\u{600}\u{e33}\u{1100}\u{1160}\u{20e3}\u{fe0e}".char_list()
  known = Glossary.look_up(chars)
  screen = only(Text.from_chars(chars.filter(_ => rng.below(4) > 0)))
  rows =
    List.filled_by(50, _ => Text.from_chars(List.filled_by(8, _ => chars[rng.below(chars.size)])))
  expect shifted(rows, screen, known) == []
}

test "art that fits comes back byte for byte" (art: List<Oddity>, others: List<Oddity>) {
  expect fitted(write(art), only(write(art + others))) == write(art)
}

test "figures that fit are left alone, above one that doesn't" (rows: List<List<BoxCode>>) {
  art = tangle(rows).replace("╭", "┌")
  expect fitted("{art}\n\n╭─", only("{art}┌─")) == "{art}\n\n┌─"
}

test "only the invisible characters that the set lacks are dropped from the start of a row" {
  expect fitted("\u{feff}\u{200b}★", only("\u{200b}*")) == "\u{200b}*"
}

test "a letter in the set outlives the invisible character after it" {
  expect fitted("ที่\u{200b}น้ำ\u{200b}|", page("cp874")) == "ที่น้ำ|"
  expect fitted("猫\u{fe00}|", only("猫|?")) == "猫|"
  expect fitted("\u{200c}\u{e33}|", page("cp874")) == "\u{e33}|"
}

test "art that fits but for invisible characters loses just those" (art: List<(Oddity, Bool)>) {
  invisible = each("\u{200b}", "\u{200c}", "\u{200e}", "\u{2060}", "\u{fe00}")
  text = write(art.map(((oddity, _)) => oddity))
  var littered = ""
  for at, grapheme in unicode.graphemes(text).list() {
    littered.add(grapheme)
    if art[at % art.size].1 { littered.add(invisible) }
  }

  expect fitted(littered, only(text)) == text
}

test "a lookalike isn't given up for a neighbor that's a character of its own" {
  expect fitted("★🏽 ✧ﾟ", only("*?ﾟ")) == "*?  *ﾟ"
  expect fitted("(ﾟ\u{301})", only("(ﾟ)?")) == "(ﾟ)"
}

test "a joiner doesn't make one emoji across the characters between two" {
  left = each("☝", "ⓜ", "☝\u{200b}", "☝🏽")
  between = each("ﾟ", "ﾟﾟﾟ", "ﾟ\u{200b}ﾟ", "ﾟ\u{200b}\u{301}ﾟ", "🏽🏽")
  art = "{left}{between}\u{200d}{each("☝", "ⓜ", "\u{200b}☝")}"
  expect line_widths(fitted(art, only("☝Ⓜﾟ🏽\u{200d}"))) == line_widths(art)
}
