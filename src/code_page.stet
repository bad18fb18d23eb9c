// An old encoding with one byte for each character, such as cp437.
import ./pc
import ./python { Python }

pub type CodePage { bytes: Map<Char, u8> }

pub fn CodePage.named(name: Str) -> CodePage? {
  // It has just the characters in Python's table, each with a byte that stands for it there.
  claim if result is some(page) {
    any Python.byte_table(_) returned answer {
      answer is some(chars)
        and (every char, byte in page.bytes { chars[byte] == char })
        and every entry in chars {
          if entry is some(char) { page.bytes.has(char) }
        }
    }
  }

  var bytes = Map<Char, u8>()
  assignments = try Python.byte_table(name)
  for byte, assigned in assignments {
    invariant every char, code in bytes { assignments[code] == char }
    invariant every entry in assignments[..byte] {
      if entry is some(char) { bytes.has(char) }
    }

    // A few code pages have a character twice, and the first is the usual one.
    if assigned is some(char) and not bytes.has(char) { bytes[char] = u8(byte) }
  }

  CodePage { bytes }
}

// Adds each of the PC's symbols whose byte is free to stand for it.
pub fn CodePage.with_pc_symbols(self) -> CodePage {
  // A symbol gets the very byte that's listed for it, and every other character is left as it was.
  claim every char: Char {
    if pc.listed_byte(char) is some(byte) and byte is not 9 | 10 | 13 | 27 {
      result.bytes.get(char) == byte
    } else {
      result.bytes.get(char) == @bytes.get(char)
    }
  }

  // Nothing new is written as a tab, a line ending or the start of a code.
  claim every char, byte in result.bytes {
    if byte is '\t' | '\n' | '\r' | 0x1b { @bytes.get(char) == byte }
  }

  var bytes = @bytes
  for (symbol, byte) in pc.symbols {
    if not pc.is_obeyed(byte) { bytes[symbol] = byte }
  }

  CodePage { bytes }
}

pub fn CodePage.chars(self) -> List<Char> { @bytes.keys() }

// Returns none if one of the characters isn't in the code page.
pub fn CodePage.encode(self, chars: [Char]) -> List<u8>? {
  claim (result is not none) == chars.all(char => @bytes.has(char))
  claim if result is some(bytes) {
    bytes.size == chars.size and every at, char in chars { @bytes.get(char) == bytes[at] }
  }

  var encoded = List<u8>()
  for char in chars { encoded.push(try @bytes.get(char)) }
  encoded
}
