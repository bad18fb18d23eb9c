// What the user asked to fit the art to: the target's characters, and the way to write them.
import ./code_page { CodePage }
import ./colored { Colored }
import ./failure { Failure }
import ./pc
import ./target { Target }

type Encoding = utf8 | raw(CodePage)

pub type Charset { pub readonly target: Target, encoding: Encoding }

// A list gives its characters no bytes of their own, so they're always written in UTF-8.
pub fn Charset.listed(text: Str) -> Charset {
  Charset { target: target_of(text.trim_prefix("\u{feff}").char_list()), encoding: :utf8 }
}

pub fn Charset.named(name: Str, is_raw: Bool) -> Charset {
  is_pc = name.equals_no_case_ascii("pc")
  page = if is_pc { pc_page() } else { python_page(name) }
  var chars = page.chars()

  // UTF-8 can write all the symbols, but a raw file only those that have a byte to themselves.
  if is_pc and not is_raw { chars.extend(pc.symbols.map(((symbol, _)) => symbol)) }
  Charset { target: target_of(chars), encoding: if is_raw { :raw(page) } else { :utf8 } }
}

fn pc_page() -> CodePage {
  cp437 = CodePage.named("cp437") else panic("Python has cp437")
  cp437.with_pc_symbols()
}

fn python_page(name: Str) -> CodePage {
  CodePage.named(name) else fail Failure.bad_input("\"{name}\" isn't a single-byte code page")
}

fn target_of(chars: [Char]) -> Target {
  Target.from_chars(chars) else fail Failure.bad_input("the character set has to include a space")
}

pub fn Charset.encode(self, fitted: Colored) -> List<u8> {
  match @encoding {
    :utf8 => fitted.text().into_bytes()

    // Everything else in a fitted picture came from the code page.
    :raw(page) => page.encode(fitted.chars())
      else panic("each of Python's code pages can write line endings and color codes")
  }
}
