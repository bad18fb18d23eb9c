// Text art as a grid, with a cell for each column of the screen.
import unicode
import ./character

const tab_width = 8

// A character, with any accents or invisible characters that follow it. A column that's covered by
// a wide character or a tab to its left has an empty cell.
pub type Cell = List<Char>

pub type Ending = lf | crlf | end_of_text

pub data Row {
  lead: List<Char>,  // invisible characters before the first column, such as a byte-order mark
  cells: List<Cell>,
  ending: Ending,
}

// Rows may differ in length.
pub data Picture { rows: List<Row> }

// Both count from 0, and are shown counting from 1.
pub data Place { row: Int, column: Int }

pub Place is Shown {
  fn text(self) -> Text { "row {@row + 1}, column {@column + 1}" }
}

pub data ControlCharacter { place: Place, char: Char }

pub fn Picture.parse(text: Str) -> Picture {
  // Nothing is lost, added or moved, and line endings are only at the ends of rows.
  claim if succeeds { code_points(result.written()) == utf8_chars(text) }
  claim if succeeds {
    every row in result.rows { is_one_line(row.body()) }
  }

  var rows = List<Row>(), rest = text
  while not rest.is_empty() {
    invariant code_points(rows.flat_map(row => row.written())) + utf8_chars(rest)
      == utf8_chars(text)

    size = if rest.find('\n') is some(at) { at + 1 } else { rest.size }
    line = rest[..size]
    proof utf8_chars_cut(rest, size)
    rows.push(parse_row(line, rows.size))
    rest = rest[size..]
  }

  Picture { rows }
}

fn split_ending(line: Str) -> (Str, Ending) {
  claim utf8_chars(line) == utf8_chars(result.0) + code_points(result.1.written())

  if line.strip_suffix("\r\n") is some(body) { return (body, :crlf) }
  if line.strip_suffix("\n") is some(body) { return (body, :lf) }
  (line, :end_of_text)
}

fn parse_row(line: Str, number: Int) -> Row {
  claim if succeeds {
    code_points(result.written()) == utf8_chars(line) and is_one_line(result.body())
  }

  (body, ending) = split_ending(line)
  var row = Row { lead: [], cells: [], ending }, rest = body, last_start = 0
  var sizes = character.sizes(body).reversed()
  while not rest.is_empty() {
    // What's been read, followed by what's left, is the whole line.
    invariant code_points(row.body()) + utf8_chars(rest) == utf8_chars(body)
    invariant row.ending == ending and is_one_line(row.body())

    size = sizes.pop() else panic("the sizes add up to the line")
    shown = rest[..size]
    proof utf8_chars_cut(rest, size)
    chars = shown.char_list()
    if chars.first_where(is_control) is some(char) {
      fail ControlCharacter { place: Place { row: number, column: row.cells.size }, char }
    }

    to_tab_stop = tab_width - row.cells.size % tab_width
    width = if shown == "\t" { to_tab_stop } else { unicode.display_width(shown) }
    row.add(chars, width, edit last_start)
    rest = rest[size..]
  }

  row
}

// `last_start` is the last cell that isn't empty. There's no limit to how far back that can be.
fn Row.add(edit self, take chars: List<Char>, width: Int, edit last_start: Int) {
  proved require @is_covered_after(last_start)
  claim @is_covered_after(last_start)
  claim @body() == (old self).body() + old chars and @ending == old @ending

  if width > 0 {
    last_start = @cells.size
    @cells.push(chars)
    @cells.grow_by(width - 1, [])
  } else if @cells.is_empty() {
    @lead.extend(chars)
  } else {
    @cells[last_start].extend(chars)
  }
}

spec fn Row.is_covered_after(self, start: Int) -> Bool {
  every column, cell in @cells { column <= start or cell.is_empty() }
}

// A tab doesn't count, since it's known which column comes after one.
pub fn is_control(char: Char) -> Bool { char != '\t' and unicode.category(char) is :control }

pub fn Picture.cell(self, place: Place) -> read Cell { @rows[place.row].cells[place.column] }

// Returns the character that begins at a place, or none if it's covered or outside the picture.
pub fn Picture.char_at(self, place: Place) -> Char? {
  row = try @rows.get(place.row)
  cell = try row.cells.get(place.column)
  cell.first()
}

// The claims' own way to find that character, so that they don't share a slip in `char_at`.
pub spec fn Picture.first_char(self, row: Int, column: Int) -> Char? {
  if not (0 <= row < @rows.size and 0 <= column < @rows[row].cells.size) { return none }
  if @rows[row].cells[column] is [first, ..] { first } else { none }
}

pub fn Ending.chars(self) -> List<Char> {
  match self {
    :lf => ['\n']
    :crlf => ['\r', '\n']
    :end_of_text => []
  }
}

// Returns the picture as it's written, with its line endings.
pub fn Picture.chars(self) -> List<Char> {
  claim result == @written()

  var chars = List<Char>()
  for row in @rows {
    chars.extend(row.lead)
    for cell in row.cells { chars.extend(cell) }
    chars.extend(row.ending.chars())
  }

  chars
}

pub fn Picture.text(self) -> Text { Text.from_chars(@chars()) }

// The rest says what a picture's text is, for the claims.

pub spec fn Picture.written(self) -> [Char] { @rows.flat_map(row => row.written()) }
pub spec fn Row.written(self) -> [Char] { @body() + @ending.written() }
pub spec fn Row.body(self) -> [Char] { @lead + joined(@cells) }
pub spec fn joined(cells: [Cell]) -> [Char] { cells.flat_map(cell => cell) }

pub spec fn Ending.written(self) -> [Char] {
  match self {
    :lf => ['\n']
    :crlf => ['\r', '\n']
    :end_of_text => []
  }
}

pub spec fn is_one_line(chars: [Char]) -> Bool {
  every char in chars { char is not '\r' | '\n' }
}

pub spec fn code_points(chars: [Char]) -> [Int] { chars.map(char => Int(u32(char))) }
