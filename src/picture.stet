// Text art as a grid, with a cell for each column of the screen.
import unicode

const tab_width = 8

// A character, with any accents or invisible characters that follow it. A column that's covered by
// a wide character or a tab to its left has an empty cell.
pub type Cell = List<Char>

pub type Ending = lf | crlf | end_of_text

pub data Row {
  lead: List<Char>,  // invisible characters before the first column, such as a byte-order mark
  cells: List<Cell>,
  ending: Ending,
}

// Rows may differ in length.
pub data Picture { rows: List<Row> }

// Both count from 0, and are shown counting from 1.
pub data Place { row: Int, column: Int }

pub Place is Shown {
  fn text(self) -> Text { "row {@row + 1}, column {@column + 1}" }
}

pub data ControlCharacter { place: Place, char: Char }

pub fn Picture.parse(text: Str) -> Picture {
  var rows = List<Row>()
  for line in text.split_inclusive('\n') { rows.push(parse_row(line, rows.size)) }
  Picture { rows }
}

fn split_ending(line: Str) -> (Str, Ending) {
  if line.strip_suffix("\r\n") is some(body) { return (body, :crlf) }
  if line.strip_suffix("\n") is some(body) { return (body, :lf) }
  (line, :end_of_text)
}

fn parse_row(line: Str, row: Int) -> Row {
  (body, ending) = split_ending(line)
  var lead = List<Char>(), cells = List<Cell>()
  for grapheme in split_graphemes(body) {
    chars = grapheme.char_list()
    if chars.first_where(is_control) is some(char) {
      fail ControlCharacter { place: Place { row, column: cells.size }, char }
    }

    to_tab_stop = tab_width - cells.size % tab_width
    width = if grapheme == "\t" { to_tab_stop } else { unicode.display_width(grapheme) }
    if width > 0 {
      cells.push(chars)
      cells.grow_by(width - 1, [])
    } else if cells.find_last_where(cell => not cell.is_empty()) is some(previous) {
      cells[previous].extend(chars)
    } else {
      lead.extend(chars)
    }
  }

  Row { lead, cells, ending }
}

// Unicode joins a prefix, such as the Arabic number sign, to whatever follows it. Here it's kept
// apart, since only a cell's first character is looked at for lines.
fn split_graphemes(body: Str) -> List<Str> {
  var parts = List<Str>()
  for grapheme in unicode.graphemes(body) {
    size = prefix_size(grapheme)
    if size > 0 { parts.push(grapheme[..size]) }
    parts.push(grapheme[size..])
  }

  parts
}

// Returns 0 if there's no prefix that can be parted from the rest without changing the width.
fn prefix_size(grapheme: Str) -> Int {
  if grapheme.char_count() == 1 { return 0 }

  (size, _) =
    unicode.char_indices(grapheme).first_where(((_, char)) => not is_prefix(char)) else return 0
  parted_width = unicode.display_width(grapheme[..size]) + unicode.display_width(grapheme[size..])
  if parted_width == unicode.display_width(grapheme) { size } else { 0 }
}

fn is_prefix(char: Char) -> Bool { unicode.grapheme_count("{char} ") == 1 }

// A tab doesn't count, since it's known which column comes after one.
pub fn is_control(char: Char) -> Bool { char != '\t' and unicode.category(char) is :control }

pub fn Picture.cell(self, place: Place) -> read Cell { @rows[place.row].cells[place.column] }

// Returns the character that begins at a place, or none if it's covered or outside the picture.
pub fn Picture.char_at(self, place: Place) -> Char? {
  row = try @rows.get(place.row)
  cell = try row.cells.get(place.column)
  cell.first()
}

// The claims' own way to find that character, so that they don't share a slip in `char_at`.
pub spec fn Picture.first_char(self, row: Int, column: Int) -> Char? {
  if not (0 <= row < @rows.size and 0 <= column < @rows[row].cells.size) { return none }
  if @rows[row].cells[column] is [first, ..] { first } else { none }
}

fn Ending.chars(self) -> List<Char> {
  match self {
    :lf => ['\n']
    :crlf => ['\r', '\n']
    :end_of_text => []
  }
}

// Returns the picture as it's written, with its line endings.
pub fn Picture.chars(self) -> List<Char> {
  var chars = List<Char>()
  for row in @rows {
    chars.extend(row.lead)
    for cell in row.cells { chars.extend(cell) }
    chars.extend(row.ending.chars())
  }

  chars
}

pub fn Picture.text(self) -> Text { Text.from_chars(@chars()) }
