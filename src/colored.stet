// Art with its color codes.
import ./color_code { Code }
import ./picture { Picture }

// The picture is just what the uncolored art would give.
pub data Colored { picture: Picture, codes: List<Code> }

// A bad code is left for `Picture.parse`, which refuses its ESC, and knows its row and column.
pub fn Colored.parse(text: Str) -> Colored {
  // Nothing is lost, added or moved.
  claim if succeeds {
    picture.code_points(color_code.woven(result.picture.written(), result.codes))
      == utf8_chars(text)
  }

  // Uncolored art needn't be copied a character at a time.
  chars = text.char_list()
  if not chars.has(color_code.escape) { return Colored { picture: Picture.parse(text), codes: [] } }

  (uncolored, codes) = color_code.take_out(chars)
  Colored { picture: Picture.parse(Text.from_chars(uncolored)), codes }
}

pub fn Colored.chars(self) -> List<Char> {
  claim result == color_code.woven(@picture.written(), @codes)

  uncolored = @picture.chars()
  if @codes.is_empty() { uncolored } else { color_code.put_in(uncolored, @codes) }
}

pub fn Colored.text(self) -> Text { Text.from_chars(@chars()) }

// Returns the codes as written, each at its old place among the fitted characters.
pub fn Colored.carried_to(self, fitted: Picture) -> List<Code> {
  claim result.size == @codes.size
  claim every number, code in result {
    code.written == @codes[number].written and code.numbers == @codes[number].numbers
  }

  claim if fitted == @picture { result == @codes }

  if @codes.is_empty() or fitted == @picture { return @codes }

  sizes = fitted_sizes(@picture, fitted)
  var codes = List<Code>(), done = 0, at = 0
  for code in @codes {
    at += sizes[done..code.at].sum()
    done = code.at
    codes.push(Code { ..code, at })
  }

  codes
}

// Says how many of the fitted picture's Chars stand for each of the art's.
fn fitted_sizes(art: Picture, fitted: Picture) -> List<Int> {
  var sizes = List<Int>()
  for at, before in art.rows {
    after = fitted.rows[at]
    add_survivors(edit sizes, before.lead, after.lead)
    var start = 0
    for column, cell in before.cells {
      if cell.is_empty() {
        // Padding goes with the start of its character, so that no code comes between them.
        sizes[start] += after.cells[column].size
      } else {
        start = sizes.size
        sizes.push(1)
        add_survivors(edit sizes, cell[1..], after.cells[column][1..])
      }
    }

    sizes.grow_by(before.ending.chars().size, 1)
  }

  sizes
}

// `after` is what's left of `before` when some Chars are dropped.
fn add_survivors(edit sizes: List<Int>, before: [Char], after: [Char]) {
  var kept = 0
  for char in before {
    size = if after.get(kept) == char { 1 } else { 0 }
    sizes.push(size)
    kept += size
  }
}
