// What the program asks of Python's standard library. python.py answers the port.

pub port Python {
  // Returns the Unicode name of each of the characters that has one.
  names(characters: Str) readonly -> Map<Char, Text>
}
