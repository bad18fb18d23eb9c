// The colors of each cell, as they were drawn and as the old screen will show them.
import ./color { Color, Look, ScreenLook }
import ./color_code { Code }
import ./colored { Colored }
import ./fit
import ./pen { Pen }
import ./picture { Cell, Picture }

pub data Paint { drawn: Look, fitted: ScreenLook }

fn Paint.new(current: Pen, has_ice: Bool) -> Paint {
  drawn = current.look(has_ice)
  Paint { drawn, fitted: drawn.fit(has_ice) }
}

pub data Change { from: Color, to: Color }

// Returns each change to a character's colors once, with its foreground's first.
pub fn Paint.changes(self, cell: Cell) -> List<Change> {
  if cell.is_empty() { return [] }

  front = Change { from: @drawn.foreground, to: color.screen_colors[@fitted.foreground] }
  back = Change { from: @drawn.background, to: color.screen_colors[@fitted.background] }
  var changes = List<Change>()
  if front.from != front.to and not is_space(cell) { changes.push(front) }
  if back.from != back.to { changes.push_unique(back) }
  changes
}

// A space that carries an accent doesn't count, since its foreground shows.
pub fn is_space(cell: Cell) -> Bool {
  cell.all(char => char is ' ' | '\t' or fit.is_invisible(char))
}

// A column that a wide character or a tab covers has that character's paint.
pub data Coloring { rows: List<List<Paint>> }

pub fn Coloring.new(art: Colored, has_ice: Bool) -> Coloring {
  var current = Pen(), paint = Paint(current, has_ice)
  var rows = List<List<Paint>>(), at = 0, applied = 0
  for row in art.picture.rows {
    var paints = List<Paint>()
    at += row.lead.size
    for cell in row.cells {
      while not cell.is_empty() and art.codes.get(applied) is some(code) and code.at <= at {
        current = current.after(code.numbers) else panic("bad codes were refused")
        paint = Paint(current, has_ice)
        applied += 1
      }

      paints.push(paint)
      at += cell.size
    }

    at += row.ending.chars().size
    rows.push(paints)
  }

  Coloring { rows }
}

// The art's own codes are kept if the screen knows them all, and otherwise all are rewritten.
pub fn Coloring.apply(self, art: Colored, take fitted: Picture) -> Colored {
  is_known = art.codes.all(code => code.is_known())
  codes = if is_known { art.carried_to(fitted) } else { @rewritten_codes(fitted) }
  Colored { picture: fitted, codes }
}

fn Coloring.rewritten_codes(self, fitted: Picture) -> List<Code> {
  var codes = List<Code>(), at = 0
  for number, row in fitted.rows {
    var previous = color.plain
    at += row.lead.size
    for column, cell in row.cells {
      look = @rows[number][column].fitted
      if look != previous { codes.push(Code.showing(look, at)) }
      previous = look
      at += cell.size
    }

    if previous != color.plain { codes.push(Code.showing(color.plain, at)) }
    at += row.ending.chars().size
  }

  codes
}
