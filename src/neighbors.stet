// A changed cell mustn't run into a neighbor to make one emoji, as ☝ would into a skin tone, or the
// row would lose a column.
//
// A row is fitted from left to right. So `done` is the cells that have been fitted, and the one
// that's changing comes next.
import unicode
import ./character
import ./picture { Cell, Row }
import ./target { Target }

pub type Neighbors { original: [Cell], target: read Target, has_bridge: Bool }

pub fn Neighbors.new(row: Row, target: Target) -> Neighbors {
  has_bridge = target.has(character.joiner) and row.cells.any(cell => holds_bridge(cell, target))
  Neighbors { original: row.cells, target, has_bridge }
}

// Says whether a joiner in this cell, if it's kept, could join emoji on either side of the cell.
fn holds_bridge(cell: Cell, target: Target) -> Bool {
  cell.has(character.joiner) and target.has(cell[0]) and character.is_bridge(cell[0])
}

// Says whether the cell can lose some invisible characters, and leave `rest` in the same columns.
// Dropping a joiner can split one emoji, and dropping a zero-width space can merge two.
pub fn Neighbors.allow_trimming(self, done: [Cell], rest: Cell) -> Bool {
  cell = @original[done.size]
  if @could_join_across_bridge(cell) { return false }

  // The cell still covers its columns, so it touches the next character, however far on that
  // begins. That's tried as it was drawn, even if the set lacks it, which errs toward a substitute.
  right = @original[done.size + 1..].first_where(other => not other.is_empty()) else []
  left = last_character(done)
  character.width(left + rest + right) == character.width(left + cell + right)
}

// Says whether the cell can become this one-column character.
pub fn Neighbors.allow_substitute(self, done: [Cell], char: Char) -> Bool {
  if @could_join_across_bridge([char]) { return false }

  // A substitute only touches the very next column, which is padding if the cell was any wider. And
  // what the set lacks won't be there to run into.
  next = @original.get(done.size + 1) else []
  right = if next is [first, ..] and @target.has(first) { Text.from_chars(next) } else { "" }
  left = Text.from_chars(last_character(done))
  (joined, spaced) = ("{left}{char}{right}", "{left} {right}")
  unicode.display_width(joined) == unicode.display_width(spaced)
    and character.sizes(joined).size == character.sizes(spaced).size
}

// A change is only tried against the two nearest characters, and a bridge reaches further. So in a
// row that has one, nothing that could take part in such an emoji is trimmed, or is a substitute.
fn Neighbors.could_join_across_bridge(self, cell: [Char]) -> Bool {
  @has_bridge and (cell.any(character.is_pictograph) or character.is_bridge(cell[0]))
}

fn last_character(cells: [Cell]) -> [Char] { cells.last_where(cell => not cell.is_empty()) else [] }
