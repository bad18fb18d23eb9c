// The symbols that a PC's screen shows where cp437 has control codes.

// Each has its byte.
pub const symbols: List<(Char, u8)> =
  numbered("☺☻♥♦♣♠•◘○◙♂♀♪♫☼", 1) + numbered("►◄↕‼¶§▬↨↑↓→←∟↔▲▼", 16) + numbered("⌂", 127)

fn numbered(run: Str, first: Int) -> List<(Char, u8)> {
  chars = run.char_list()
  List.filled_by(chars.size, at => (chars[at], u8(first + at)))
}

// The art's own tabs, line endings and color codes need these bytes. A symbol that was written as
// one of them would move a column, add a row or begin a code.
pub fn is_obeyed(byte: u8) -> Bool { byte is '\t' | '\n' | '\r' | 0x1b }

// The claims' own list, so that they don't share a slip in `symbols`.
pub spec fn listed_byte(char: Char) -> u8? {
  match char {
    '☺' => 1
    '☻' => 2
    '♥' => 3
    '♦' => 4
    '♣' => 5
    '♠' => 6
    '•' => 7
    '◘' => 8
    '○' => 9
    '◙' => 10
    '♂' => 11
    '♀' => 12
    '♪' => 13
    '♫' => 14
    '☼' => 15
    '►' => 16
    '◄' => 17
    '↕' => 18
    '‼' => 19
    '¶' => 20
    '§' => 21
    '▬' => 22
    '↨' => 23
    '↑' => 24
    '↓' => 25
    '→' => 26
    '←' => 27
    '∟' => 28
    '↔' => 29
    '▲' => 30
    '▼' => 31
    '⌂' => 127
    else => none
  }
}
