// The symbols that a PC's screen shows where cp437 has control codes.

// Each has its byte.
pub const symbols: List<(Char, u8)> =
  numbered("☺☻♥♦♣♠•◘○◙♂♀♪♫☼", 1) + numbered("►◄↕‼¶§▬↨↑↓→←∟↔▲▼", 16) + numbered("⌂", 127)

fn numbered(run: Str, first: Int) -> List<(Char, u8)> {
  chars = run.char_list()
  List.filled_by(chars.size, at => (chars[at], u8(first + at)))
}

// The art's own tabs, line endings and color codes need these bytes. A symbol that was written as
// one of them would move a column, add a row or begin a code.
pub fn is_obeyed(byte: u8) -> Bool { byte is '\t' | '\n' | '\r' | 0x1b }
