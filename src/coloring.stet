// The colors of each cell, as they were drawn and as the old screen will show them.
import unicode
import ./character
import ./color { Color, Look, ScreenLook }
import ./color_code { Code }
import ./colored { Colored }
import ./fit
import ./glossary { Glossary }
import ./pen { Pen }
import ./picture { Picture }
import ./target { Target }

pub type Paint { pub readonly drawn: Look, pub readonly fitted: ScreenLook }
  // Nothing vanishes.
  claim @drawn.foreground == @drawn.background or @fitted.foreground != @fitted.background

fn Paint.new(current: Pen, has_ice: Bool) -> Paint {
  drawn = current.look(has_ice)
  Paint { drawn, fitted: drawn.fit(has_ice) }
}

pub data ColorChange { from: Color, to: Color }

// Returns each change to a character's colors once, with its foreground's first.
pub fn Paint.changes(self, cell: [Char]) -> List<ColorChange> {
  if cell.is_empty() { return [] }

  front = ColorChange { from: @drawn.foreground, to: color.screen_colors[@fitted.foreground] }
  back = ColorChange { from: @drawn.background, to: color.screen_colors[@fitted.background] }
  var changes = List<ColorChange>()
  if front.from != front.to and not is_space(cell) { changes.push(front) }
  if back.from != back.to { changes.push_unique(back) }
  changes
}

// A space that carries an accent doesn't count, since its foreground shows.
pub fn is_space(cell: [Char]) -> Bool {
  cell.all(char => char is ' ' | '\t' or character.is_invisible(char))
}

// A column that a wide character or a tab covers has that character's paint.
pub data Coloring { rows: List<List<Paint>> }

pub fn Coloring.new(art: Colored, has_ice: Bool) -> Coloring {
  var current = Pen(), paint = Paint(current, has_ice)
  if art.codes.is_empty() {
    return Coloring { rows: art.picture.rows.map(row => List.filled(row.cells.size, paint)) }
  }

  var rows = List<List<Paint>>(), at = 0, applied = 0
  for row in art.picture.rows {
    var paints = List<Paint>()
    at += row.lead.size
    for cell in row.cells {
      while not cell.is_empty() and art.codes.get(applied) is some(code) and code.at <= at {
        current = current.after(code.numbers) else panic("bad codes were refused")
        paint = Paint(current, has_ice)
        applied += 1
      }

      paints.push(paint)
      at += cell.size
    }

    at += row.ending.chars().size
    rows.push(paints)
  }

  Coloring { rows }
}

// The art's own codes are kept if the screen knows them all, and otherwise all are rewritten.
pub fn Coloring.apply(self, art: Colored, take fitted: Picture) -> Colored {
  // Color never changes the drawing.
  claim result.picture == old fitted

  claim every code in result.codes { code.suits_screen() }
  claim if old fitted == art.picture and every code in art.codes { code.suits_screen() } {
    result == art
  }

  is_known = art.codes.all(code => code.is_known())
  codes = if is_known { art.carried_to(fitted) } else { @rewritten_codes(fitted) }
  Colored { picture: fitted, codes }
}

fn Coloring.rewritten_codes(self, fitted: Picture) -> List<Code> {
  claim every code in result { code.suits_screen() }

  var codes = List<Code>(), at = 0
  for number, row in fitted.rows {
    var previous = color.plain
    at += row.lead.size
    for column, cell in row.cells {
      look = @rows[number][column].fitted
      if look != previous { codes.push(Code.showing(look, at)) }
      previous = look
      at += cell.size
    }

    if previous != color.plain { codes.push(Code.showing(color.plain, at)) }
    at += row.ending.chars().size
  }

  codes
}

// Text whose characters and codes already fit comes back byte for byte.
pub proof fn fitting_text_is_unchanged(
  text: Str,
  colors: Coloring,
  target: Target,
  glossary: Glossary,
) {
  claim if color_code.take_out(text.char_list()) returns parts
      and fit.is_showable(parts.0, target)
      and (every code in parts.1 { code.suits_screen() })
      and Colored.parse(text) returns art
      and colors.apply(art, fit.fit(art.picture, target, glossary)).text() returns output {
    output == text
  }

  if color_code.take_out(text.char_list()) returns parts
      and fit.is_showable(parts.0, target)
      and Colored.parse(text) returns art
      and colors.apply(art, fit.fit(art.picture, target, glossary)).text() returns output {
    fit.same_code_points(art.picture.written(), parts.0)
    fit.showable_art_fits(art.picture, target)
    unicode.utf8_round_trips_text(text)
    unicode.utf8_round_trips_text(output)
  }
}
