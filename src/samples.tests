// Targets, generated art and ways to fit it, for the other tests.
import ./code_page { CodePage }
import ./colored { Colored }
import ./conversion { Conversion }
import ./fit
import ./glossary { Glossary }
import ./picture { Picture }
import ./target { Target }

pub fn page(name: Str) -> Target {
  found = CodePage.named(name) else panic("Python has this code page")
  Target.from_chars(found.chars()) else panic("it has a space")
}

pub fn only(chars: Str) -> Target {
  Target.from_chars(" {chars}".char_list()) else panic("it has a space")
}

pub fn glossary_for(art: Str, screen: Target) -> Glossary {
  Glossary.look_up(art.char_list() + screen.chars.keys())
}

// Fits uncolored art, with none of the steps for color.
pub fn fitted(art: Str, screen: Target) -> Text {
  fit.fit(Picture.parse(art), screen, glossary_for(art, screen)).text()
}

// Takes the steps that main does. The art has ^ for ESC.
pub fn converted(art: Str, screen: Target, has_ice: Bool = false) -> Conversion {
  Conversion(Colored.parse(escaped(art)), screen, has_ice)
}

// Returns the art that main would write, again with ^ for ESC.
pub fn fitted_in_color(art: Str, screen: Target, has_ice: Bool = false) -> Text {
  converted(art, screen, has_ice).into_output().text().replace("\u{1b}", "^")
}

// One of each kind of thing that's awkward to lay out.
pub table Oddity  | written: Str {
  letter          | "a"
  space           | " "
  tab             | "\t"
  newline         | "\n"
  crlf            | "\r\n"
  accent          | "\u{301}"
  byte_order_mark | "\u{feff}"
  wide            | "猫"
  emoji           | "👩‍💻"
  thai_vowel      | "\u{e33}"
  hidden_prefix   | "\u{600}"
  prefix          | "\u{d4e}"
  block           | "▛"
  light           | "─"
  heavy           | "╋"
  diagonal        | "╳"
}

pub fn write(oddities: [Oddity]) -> Text { oddities.map(oddity => oddity.written).join("") }

// A position in Unicode's Box Drawing block.
pub type BoxCode = Int where 0 <= it < 128

pub fn boxes(codes: [BoxCode]) -> Text {
  Text.from_chars(
    codes.map(code => Char.of(u32(0x2500 + code)) else panic("the block has no gaps"))
  )
}

pub fn tangle(rows: [List<BoxCode>]) -> Text { rows.map(row => boxes(row)).join("\n") }

// Lets a test write ESC as ^.
pub fn escaped(text: Str) -> Text { text.replace("^", "\u{1b}") }
