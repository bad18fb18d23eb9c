// Substitutes for what has no arms to join: letters, punctuation, blocks and shading.
import unicode
import ./target { Target }

// Shading for each fifth of the way from an empty cell to a full one, best first.
const blank = " "
const sparse = "░▒:."
const half = "▒▓░%#"
const dense = "▓█▒#"
const full = "█▓▒#"

// Some characters, and then their substitutes, best first.
const families: List<(Text, Text)> = [
  ("\t", blank),
  ("░", sparse),
  ("▒▚▞🮐🮕🮖", half),
  ("▓", dense),
  ("█▇▆▉▊▙▛▜▟", full),
  ("▀▘▝◤◥", "▀\"^"),
  ("▄▃▅▖▗◢◣", "▄m_"),
  ("▌▍▋", "▌▒["),
  ("▐", "▒]"),
  ("▔‾¯", "¯▀\"-"),
  ("▁▂", "_▄"),
  ("▏▎▕¦|", "│|!"),
  ("\u{2571}\u{2044}\u{2215}", "/"),
  ("\u{2572}", "\\"),
  ("╳", "Xx"),
  ("×✕✖✗✘", "×x"),
  ("+†🮯", "┼+"),
  ("-\u{ad}\u{2010}\u{2011}\u{2012}\u{2013}—―\u{2212}", "-─"),
  ("=≡", "=═"),
  ("≈", "~"),
  ("\u{2018}\u{2019}\u{201a}\u{2032}\u{b4}", "'"),
  ("“”„\u{2033}", "\""),
  ("…", "."),
  ("·∙⋅", "·∙."),
  ("•●", "•∙*"),
  ("○◦°", "°o"),
  ("■▪◼", "■█#"),
  ("★☆✦✧◆◇♦♥", "*"),
  ("←◀◄«\u{2039}", "◄<"),
  ("→▶►»\u{203a}", "►>"),
  ("↑▲", "▲^"),
  ("↓▼", "▼v"),
  ("✓✔", "√v"),
  ("©¢", "c"),
  ("®", "R"),
  ("ß", "s"),
  ("æ", "a"),
  ("Æ", "A"),
  ("øœ", "o"),
  ("ØŒ", "O"),
  ("ł", "l"),
  ("Ł", "L"),
]

const substitutes = index_families()

fn index_families() -> Map<Char, Text> {
  var index = Map<Char, Text>()
  for (originals, choices) in families {
    for original in originals.chars { index[original] = choices }
  }

  index
}

// Returns a character of the target, one column wide, that resembles the cell.
pub fn find(cell: [Char], target: Target) -> Char? {
  claim if result is some(char) { target.has(char) and unicode.char_width(char) == 1 }

  candidates(cell).first_where(char => target.has(char) and unicode.char_width(char) == 1)
}

fn candidates(cell: [Char]) -> List<Char> {
  if has_separate_stroke(cell) { return [] }

  composed = unicode.nfc(Text.from_chars(cell)).char_list().first() else return []
  var found: List<Char> = [composed]
  if substitutes.get(composed) is some(choices) { found.extend(choices.char_list()) }
  if braille_shading(composed) is some(choices) { found.extend(choices.char_list()) }
  if plain_form(composed) is some(plain) { found.push(plain) }

  // Some screens have only one case.
  found + found.map(unicode.upper_char) + found.map(unicode.lower_char)
}

// A negated sign mustn't come out plain, and it can be written in two ways. One is a sign with a
// separate stroke, which gets no candidates at all. A stroke on a letter or a digit is only a
// style.
fn has_separate_stroke(cell: [Char]) -> Bool {
  cell.any(char => char is '\u{337}' | '\u{338}' | '\u{20d2}' | '\u{20e5}')
    and unicode.category(cell[0]) is :math_symbol
}

// The other is a single Char, such as ≠, which gets no plain form. `parts` is its decomposition,
// where Unicode only ever uses this one of the four strokes.
fn has_built_in_stroke(parts: [Char]) -> Bool { parts.has('\u{338}') }

// Takes off accents and type styles. It's none where that would mislead, as 1 for ½ or = for ≠.
fn plain_form(char: Char) -> Char? {
  parts = unicode.nfkd("{char}").char_list()
  if has_built_in_stroke(parts) { return none }

  [plain] = parts.filter(part => unicode.char_width(part) > 0) else return none

  // An accent that stands alone decomposes to a space, which is nothing like it.
  if plain == ' ' and parts.size > 1 { none } else { plain }
}

// Text art uses a Braille pattern as eight pixels, one for each of its code's low bits.
fn braille_shading(char: Char) -> Str? {
  if char is not '\u{2800}'..='\u{28ff}' { return none }

  match u8(Int(char) - 0x2800).count_ones() {
    0 => blank
    1..=2 => sparse
    3..=5 => half
    6..=7 => dense
    else => full
  }
}
