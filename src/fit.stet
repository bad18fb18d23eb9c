// Redraws a picture in the target's characters.
part fit_text

import unicode
import ./character
import ./drawing
import ./glossary { Glossary }
import ./lookalike
import ./neighbors { Neighbors }
import ./line_piece { Piece }
import ./picture { Cell, Picture, Place, Row }
import ./target { Target }

pub fn fits(art: Picture, target: Target) -> Bool { art.rows.all(row => row_fits(row, target)) }

fn row_fits(row: Row, target: Target) -> Bool {
  target.has_all(row.lead) and row.cells.all(cell => target.has_all(cell))
}

spec fn same_layout(first: Row, second: Row) -> Bool {
  first.cells.size == second.cells.size and first.ending == second.ending
}

// A tab's columns aren't in its `width`, since they depend on where it is.
spec fn keeps_width(original: Cell, fitted: Cell) -> Bool {
  fitted == original
    or (fitted.has('\t') == original.has('\t')
      and character.width(fitted) == character.width(original))
}

// A cell either keeps its width, and so the columns that it covers, or becomes a character that's
// one column wide, with a space in each of those columns.
spec fn same_widths(original: [Cell], fitted: [Cell]) -> Bool {
  fitted.size <= original.size and every column in 0..fitted.size {
    if not original[column].is_empty() {
      keeps_width(original[column], fitted[column])
        or (fitted[column] is [char] and unicode.char_width(char) == 1)
    } else if column == 0 or keeps_width(original[column - 1], fitted[column - 1]) {
      fitted[column].is_empty()
    } else {
      fitted[column] == [' ']
    }
  }
}

pub fn fit(art: Picture, target: Target, glossary: Glossary) -> Picture {
  // The picture keeps its rows and columns.
  claim result.rows.size == art.rows.size
  claim every at in 0..art.rows.size { same_layout(result.rows[at], art.rows[at]) }
  claim every at in 0..art.rows.size { same_widths(art.rows[at].cells, result.rows[at].cells) }

  // It uses only the target's characters.
  claim fits(result, target)

  // Art that already fits comes back unchanged.
  claim if fits(art, target) { result == art }

  // So does any part that fits and isn't joined to the rest, such as a letter or a whole frame.
  claim every island: Set<Place> {
    if drawing.is_fitting_island(island, art, target, glossary) {
      every place in island {
        result.rows[place.row].cells[place.column] == art.rows[place.row].cells[place.column]
      }
    }
  }

  if fits(art, target) { return art }

  pieces = line_piece.pieces_of(target, glossary)
  choices = drawing.choose_pieces(art, target, glossary, pieces)
  var rows = List<Row>()
  for at, row in art.rows { rows.push(fit_row(row, at, target, pieces, choices)) }
  Picture { rows }
}

// A character that isn't a line, and is in the set, is always kept.
pub proof fn fitting_letter_is_kept(
  art: Picture,
  place: Place,
  target: Target,
  glossary: Glossary,
) {
  require art.first_char(place.row, place.column) is some(char)
    and glossary.reading(char) is not :lines(_)
  require target.has_all(art.cell(place))
  claim if Set.of([place]) returns _ and fit(art, target, glossary) returns fitted {
    fitted.cell(place) == art.cell(place)
  }

  // It's an island by itself.
  if Set.of([place]) returns island {
    prove drawing.is_fitting_island(island, art, target, glossary)
  }
}

fn fit_row(
  original: Row,
  row: Int,
  target: Target,
  pieces: [Piece],
  choices: Map<Place, Int>,
) -> Row {
  proved require every piece in pieces {
    target.has(piece.char) and unicode.char_width(piece.char) == 1
  }

  claim same_layout(result, original) and row_fits(result, target)
  claim same_widths(original.cells, result.cells)
  claim every column, cell in original.cells {
    if not cell.is_empty() and target.has_all(cell) and not choices.has(Place { row, column }) {
      result.cells[column] == cell
    }
  }

  neighbors = Neighbors(original, target)
  var cells = List<Cell>()
  for column, cell in original.cells {
    piece = choices.get(Place { row, column }).map(choice => pieces[choice].char)
    if cell.is_empty() {
      // Substitutes are one column wide, so spaces fill what a replaced character covered.
      is_covered = column == 0 or takes_same_columns(cells[column - 1], original.cells[column - 1])
      cells.push(if is_covered { [] } else { [' '] })
    } else if (piece is none or piece == cell[0])
        and keep(cell, target, neighbors, cells) is some(kept) {
      cells.push(kept)
    } else {
      cells.push([piece else substitute(cell, target, neighbors, cells)])
    }
  }

  Row { lead: original.lead.filter(char => target.has(char)), cells, ending: original.ending }
}

// Returns the cell without any invisible characters that the target lacks, if the rest can stay.
fn keep(cell: Cell, target: Target, neighbors: Neighbors, done: [Cell]) -> Cell? {
  claim if target.has_all(cell) { result == cell }
  claim if result is some(kept) { target.has_all(kept) and keeps_width(cell, kept) }

  if target.has_all(cell) { return cell }
  if not cell.all(char => target.has(char) or character.is_invisible(char)) { return none }

  rest = cell.filter(char => target.has(char))
  if takes_same_columns(rest, cell) and neighbors.allow_trimming(done, rest) { rest } else { none }
}

fn takes_same_columns(one: Cell, other: Cell) -> Bool {
  one == other
    or (one.has('\t') == other.has('\t') and character.width(one) == character.width(other))
}

fn substitute(cell: Cell, target: Target, neighbors: Neighbors, done: [Cell]) -> Char {
  claim target.has(result) and unicode.char_width(result) == 1

  if lookalike.find(cell, target) is some(char) and neighbors.allow_substitute(done, char) {
    return char
  }

  target.placeholder()
}
