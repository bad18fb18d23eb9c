// Holds the search against the best drawing of small figures, which is found by brute force.
import random
import ./figure
import ./glossary { Glossary }
import ./line_piece { Cost }
import ./picture { Picture }
import ./samples { BoxCode, boxes, fitted, glossary_for, only, page }
import ./shape { Shape, Weight }
import ./target { Target }

// A plain model of a small picture, which shares only `line_piece.distance` with the search. The
// cells are in reading order.
data Grid { width: Int, cells: List<Shape> }

fn comes_apart(before: [Weight?; 2], after: [Weight?; 2]) -> Bool {
  if before.has(none) or after == before { return false }
  after.has(none) or (after[0] != after[1] and not after.has(Weight.universal))
}

// Returns what drawing the next cell as `lines` costs, with its joins to the left and above.
fn Grid.next_cost(self, drawn: [Shape], lines: Shape) -> Cost {
  at = drawn.size
  (left, above) = (at - 1, at - @width)
  var cost = line_piece.distance(@cells[at], lines)
  if at % @width > 0
      and comes_apart([@cells[left].right, @cells[at].left], [drawn[left].right, lines.left]) {
    cost.breaks += 1
  }

  if above >= 0
      and comes_apart([@cells[above].down, @cells[at].up], [drawn[above].down, lines.up]) {
    cost.breaks += 1
  }

  cost
}

// Tries every way to finish the drawing that could cost less than `bound`.
fn Grid.least_cost(
  self,
  options: [Shape],
  edit drawn: List<Shape>,
  spent: Cost,
  bound: Cost,
) -> Cost {
  if spent >= bound { return bound }
  if drawn.size == @cells.size { return spent }

  var least = bound
  for lines in options {
    cost = spent.plus(@next_cost(drawn, lines))
    drawn.push(lines)
    least = @least_cost(options, edit drawn, cost, least)
    drawn.truncate(drawn.size - 1)
  }

  least
}

data Outcome { found: Cost, best: Cost }

// The art has to be a rectangle of characters whose names are understood.
fn against_best(art: Str, screen: Target) -> Outcome {
  known = glossary_for(art, screen)
  grid = Grid { width: art.lines()[0].char_count(), cells: shapes_of(art.char_list(), known) }
  output = shapes_of(fitted(art, screen).char_list(), known)
  var found = Cost {}, drawn = List<Shape>()
  for at, lines in output { found = found.plus(grid.next_cost(output[..at], lines)) }

  options = [Shape {}] + screen.chars.keys().filter_map(char => known.fitted_shape(char))
  Outcome { found, best: grid.least_cost(options, edit drawn, Cost {}, found) }
}

fn shapes_of(chars: [Char], known: Glossary) -> List<Shape> {
  chars.filter(char => char != '\n').map(char => known.fitted_shape(char) else Shape {})
}

fn random_boxes(count: Size, edit rng: random.Rng) -> Text {
  boxes(List.filled_by(count, _ => BoxCode(rng.below(128))))
}

// Returns two rows of three characters that are all connected.
fn random_figure(edit rng: random.Rng) -> Text {
  loop {
    top = random_boxes(3, edit rng)
    art = "{top}\n{random_boxes(3, edit rng)}"
    figures = figure.find_all(Picture.parse(art), Glossary.look_up(art.char_list()))
    if figures is [nodes] and nodes.size == 6 { return art }
  }
}

// How many drawings weren't the best, by the first thing in which they fell short.
data Misses { breaks: Int = 0, outline: Int = 0, looks: Int = 0 }

// Fits the same figures on every run.
fn count_misses(figures: Int, choose_target: fn(edit random.Rng) -> Target) -> Misses {
  var rng = random.new(1), misses = Misses {}
  for _ in 0..figures {
    art = random_figure(edit rng)
    Outcome { found, best } = against_best(art, choose_target(edit rng))
    if found.breaks > best.breaks {
      misses.breaks += 1
    } else if found.outline > best.outline {
      misses.outline += 1
    } else if found.looks > best.looks {
      misses.looks += 1
    }
  }

  misses
}

// The search is local, so it has some misses. Lower these counts when it gets better. If one goes
// up, the search has got worse.
test "the search seldom misses the best drawing in a random set" {
  set_time_limit(120s)
  misses = count_misses(400, (edit rng) => only(random_boxes(7, edit rng)))
  expect misses == Misses { breaks: 9, outline: 18, looks: 8 }
}

test "the search finds the best drawing in a code page" {
  set_time_limit(120s)
  screen = page(each("cp437", "cp850", "ascii"))
  expect count_misses(100, _ => screen) == Misses {}
}
