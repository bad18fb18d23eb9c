// What the program asks of Python's standard library. python.py answers the port.

// The character for each byte, if it has one.
pub type ByteTable = List<Char?> where it.size == 256

pub port Python {
  // Returns the Unicode name of each of the characters that has one.
  names(characters: Str) readonly -> Map<Char, Text>

  // Returns none unless the name is that of an encoding with one byte for each character.
  byte_table(encoding: Str) readonly -> ByteTable?
}
