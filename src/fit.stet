// Redraws a picture in the target's characters.
import unicode
import ./drawing
import ./glossary { Glossary }
import ./lookalike
import ./palette { Piece }
import ./picture { Cell, Picture, Place, Row }
import ./target { Target }

pub fn fits(art: Picture, target: Target) -> Bool { art.rows.all(row => row_fits(row, target)) }

fn row_fits(row: Row, target: Target) -> Bool {
  target.has_all(row.lead) and row.cells.all(cell => target.has_all(cell))
}

spec fn same_layout(first: Row, second: Row) -> Bool {
  first.cells.size == second.cells.size and first.ending == second.ending
}

pub fn fit(art: Picture, target: Target, glossary: Glossary) -> Picture {
  // The picture keeps its rows and columns.
  claim result.rows.size == art.rows.size
  claim every at in 0..art.rows.size { same_layout(result.rows[at], art.rows[at]) }

  // It uses only the target's characters.
  claim fits(result, target)

  // Art that already fits comes back unchanged.
  claim if fits(art, target) { result == art }

  if fits(art, target) { return art }

  pieces = palette.pieces_of(target, glossary)
  choices = drawing.choose_pieces(art, glossary, pieces)
  var rows = List<Row>()
  for at, row in art.rows { rows.push(fit_row(row, at, target, pieces, choices)) }
  Picture { rows }
}

fn fit_row(
  original: Row,
  row: Int,
  target: Target,
  pieces: [Piece],
  choices: Map<Place, Int>,
) -> Row {
  var cells = List<Cell>(), is_replacing = false
  for column, cell in original.cells {
    // Substitutes are one column wide, so spaces fill what a replaced character covered.
    if not cell.is_empty() { is_replacing = not target.has_all(cell) }

    if choices.get(Place { row, column }) is some(choice) {
      cells.push([pieces[choice].char])
      is_replacing = true
    } else if is_replacing {
      char = substitute(cell, target)
      is_safe = stands_apart(cells, char, original.cells[column + 1..])
      cells.push([if is_safe { char } else { target.placeholder() }])
    } else {
      cells.push(cell)
    }
  }

  Row { lead: original.lead.filter(char => target.has(char)), cells, ending: original.ending }
}

fn substitute(cell: Cell, target: Target) -> Char {
  claim target.has(result)

  if cell.is_empty() { ' ' } else { lookalike.find(cell, target) else target.placeholder() }
}

// A character can run into a neighbor to make one emoji, as ☝ does into a skin tone, and the row
// would then lose a column.
fn stands_apart(before: [Cell], char: Char, after: [Cell]) -> Bool {
  left = Text.from_chars(before.last_where(cell => not cell.is_empty()) else [])
  right = Text.from_chars(after.first() else [])
  (joined, spaced) = ("{left}{char}{right}", "{left} {right}")
  unicode.display_width(joined) == unicode.display_width(spaced)
    and unicode.grapheme_count(joined) == unicode.grapheme_count(spaced)
}
