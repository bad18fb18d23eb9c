// Finds the compromises by comparing two pictures, so it takes nothing on trust from the search.
import ./color
import ./coloring { ColorChange, Coloring }
import ./figure
import ./glossary { Glossary }
import ./lookalike
import ./picture { Cell, Picture, Place }
import ./shape { Shape, Side, Weight }
import ./target { Target }

// A cell gets the first of these that applies to it.
pub table Mark | symbol: Char | meaning: Str {
  broken       | '!'          | "a line that joined here is broken"
  unreadable   | '?'          | "its name wasn't understood, so its lines may not join"
  missing      | 'x'          | "nothing in the set is like it"
  arms         | 'a'          | "an arm was added or lost"
  weight       | 'w'          | "a line changed weight"
  style        | 's'          | "the same lines in another style"
  lookalike    | '~'          | "replaced by a lookalike"
  recolored    | 'c'          | "a color changed"
  kept         | '.'          | "unchanged"
  blank        | ' '          | "blank"
}

pub fn Mark.is_compromise(self) -> Bool { self is not :kept and self is not :blank }

pub data Comparison {
  art: read Picture,
  fitted: read Picture,
  colors: read Coloring,
  target: read Target,
  glossary: read Glossary,
}

// Returns a mark for each cell of the art.
pub fn Comparison.marks(self) -> List<List<Mark>> {
  claim result.size == @art.rows.size
  claim every row in 0..result.size { result[row].size == @art.rows[row].cells.size }

  // Two cells whose lines came apart are both marked as broken, and no other cell is.
  claim every row in 0..result.size {
    every column in 0..result[row].size {
      (result[row][column] is :broken) == @borders_gap(row, column)
    }
  }

  claim every row in 0..result.size {
    every column in 0..result[row].size { @is_truthful(result[row][column], row, column) }
  }

  List.filled_by(@art.rows.size, row => @row_marks(row))
}

// A name that isn't understood is always flagged, and nothing else is. A character is shown as
// unchanged exactly when it and its colors are, and it has neither that flag nor a break. It's
// shown as recolored exactly when its colors are all that's wrong.
spec fn Comparison.is_truthful(self, mark: Mark, row: Int, column: Int) -> Bool {
  char = @art.first_char(row, column) else return mark is :blank
  is_unchanged = @fitted.rows.get(row)?.cells.get(column) == @art.rows[row].cells[column]
  is_intact = is_unchanged and mark is not :unreadable | :broken
  (mark is :unreadable) == (@glossary.reading(char) is :unreadable)
    and (mark is :kept | :blank) == (is_intact and @keeps_colors(row, column))
    and (mark is :recolored) == (is_intact and not @keeps_colors(row, column))
}

spec fn Comparison.keeps_colors(self, row: Int, column: Int) -> Bool {
  paint = @colors.rows.get(row)?.get(column) else return false
  paint.drawn.background == color.screen_colors[paint.fitted.background]
    and (paint.drawn.foreground == color.screen_colors[paint.fitted.foreground]
      or coloring.is_space(@art.rows[row].cells[column]))
}

pub fn Comparison.color_changes(self, place: Place) -> List<ColorChange> {
  paint = @colors.rows[place.row][place.column]
  paint.changes(@art.cell(place))
}

fn Comparison.row_marks(self, row: Int) -> List<Mark> {
  List.filled_by(@art.rows[row].cells.size, column => @mark(Place { row, column }))
}

fn Comparison.fitted_arm(self, place: Place, side: Side) -> Weight? {
  @glossary.fitted_shape(try @fitted.char_at(place))?.arm(side)
}

pub fn Comparison.is_broken(self, place: Place, side: Side) -> Bool {
  join = figure.join_at(@art, place, side, @glossary) else return false
  not join.holds(
    @fitted_arm(place, side),
    @fitted_arm(figure.neighbor(place, side), side.opposite()),
  )
}

fn Comparison.has_break(self, place: Place) -> Bool {
  // This is a step toward the claims on `marks`.
  claim result == @borders_gap(place.row, place.column)

  Side.all.any(side => @is_broken(place, side))
}

fn Comparison.mark(self, place: Place) -> Mark {
  // These are steps toward the claims on `marks`.
  claim (result is :broken) == @borders_gap(place.row, place.column)
  claim @is_truthful(result, place.row, place.column)

  if @has_break(place) { return :broken }

  original = @art.char_at(place) else return :blank
  reading = @glossary.reading(original)
  before = @art.cell(place)
  after = @fitted.cell(place)
  match reading {
    :unreadable => :unreadable
    _ if before == after and not @color_changes(place).is_empty() => :recolored
    _ if before == after => if original is ' ' | '\t' { :blank } else { :kept }
    :lines(lines) => line_mark(lines, after, @glossary)
    :not_box_drawing => if before.has(after[0]) or lookalike.find(before, @target) == after[0] {
      :lookalike
    } else {
      :missing
    }
  }
}

fn line_mark(before: Shape, cell: Cell, glossary: Glossary) -> Mark {
  after = glossary.fitted_shape(cell[0]) else return :missing
  if Side.all.any(side => (before.arm(side) is none) != (after.arm(side) is none)) { return :arms }
  if Side.all.any(side => before.arm(side) != after.arm(side)) { :weight } else { :style }
}

// The rest says what a break is, for the claims. It mustn't use Side, Join or anything else by
// which the code finds a neighbor or an arm, or a slip there would change the claims too.

spec fn Comparison.borders_gap(self, row: Int, column: Int) -> Bool {
  @has_gap_to_right(row, column)
    or @has_gap_to_right(row, column - 1)
    or @has_gap_below(row, column)
    or @has_gap_below(row - 1, column)
}

spec fn Comparison.has_gap_to_right(self, row: Int, column: Int) -> Bool {
  came_apart(
    (@lines_before(row, column).right, @lines_before(row, column + 1).left),
    (@lines_after(row, column).right, @lines_after(row, column + 1).left),
  )
}

spec fn Comparison.has_gap_below(self, row: Int, column: Int) -> Bool {
  came_apart(
    (@lines_before(row, column).down, @lines_before(row + 1, column).up),
    (@lines_after(row, column).down, @lines_after(row + 1, column).up),
  )
}

// Each pair is the arms that two cells turn to each other.
spec fn came_apart(before: (Weight?, Weight?), after: (Weight?, Weight?)) -> Bool {
  if before is not (some(_), some(_)) or after == before { return false }

  match after {
    (none, _) | (_, none) => true
    (some(:universal), _) | (_, some(:universal)) => false
    (some(first), some(second)) => first != second
  }
}

spec fn Comparison.lines_before(self, row: Int, column: Int) -> Shape {
  figure.lines_at(@art, row, column, @glossary)
}

spec fn Comparison.lines_after(self, row: Int, column: Int) -> Shape {
  char = @fitted.first_char(row, column) else return Shape {}
  if @glossary.reading(char) is :lines(lines) { return lines }

  match char {
    '-' => Shape { left: :light, right: :light }
    '=' => Shape { left: :double, right: :double }
    '|' => Shape { up: :light, down: :light }
    '+' => Shape { up: :universal, down: :universal, left: :universal, right: :universal }
    else => Shape {}
  }
}
