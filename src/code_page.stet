// An old encoding with one byte for each character, such as cp437.
import ./python { Python }

pub type CodePage { bytes: Map<Char, u8> }

pub fn CodePage.named(name: Str) -> CodePage? {
  var bytes = Map<Char, u8>()
  for byte, assigned in try Python.byte_table(name) {
    // A few code pages have a character twice, and the first is the usual one.
    if assigned is some(char) and not bytes.has(char) { bytes[char] = u8(byte) }
  }

  CodePage { bytes }
}

pub fn CodePage.chars(self) -> List<Char> { @bytes.keys() }

// Returns none if one of the characters isn't in the code page.
pub fn CodePage.encode(self, chars: [Char]) -> List<u8>? {
  var encoded = List<u8>()
  for char in chars { encoded.push(try @bytes.get(char)) }
  encoded
}
