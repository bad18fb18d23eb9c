import ./samples { BoxCode, boxes, fitted, glossary_for, only, page, tangle }
import ./shape { Side }

test "a frame changes weight when its junction is missing" {
  art = """
    ╔═╤═╗
    ║ │ ║
    ╚═╧═╝ ┌─
    """
  expect fitted(art, page("cp850")) == """
    ╔═╦═╗
    ║ ║ ║
    ╚═╩═╝ ┌─
    """
}

test "a frame changes weight when its corners are missing" {
  expect fitted("┏━┓\n┗━┛", only("━┃─│┌┐└┘")) == "┌─┐\n└─┘"
}

test "only the strokes that have to change do" {
  art = """
    ┏━━━━━┱─┐
    ┠─────╂─┤
    ┗━━━━━┹─┘
    """
  expect fitted(art, page("cp437")) == """
    ╔═════╦═╕
    ╟─────╫─┤
    ╚═════╩═╛
    """
}

test "the shorter part of a stroke gives way" {
  expect fitted("━━━━╾─", page("cp437")) == "══════"
  expect fitted("━╾────", page("cp437")) == "──────"
}

test "weights that the artist mismatched are left alone" {
  expect fitted("╭──══──━╮", page("cp437")) == "┌──══───┐"
}

test "a frame keeps an ornament that the set has" {
  art = """
    ╒══════════╕
    │   NEON   │
    │   DRIFT  │
    │   2027   │
    └────══────┘
    """
  expect fitted(art, page("cp850")) == """
    ┌──────────┐
    │   NEON   │
    │   DRIFT  │
    │   2027   │
    └────══────┘
    """
}

test "a line and its mirror image both keep an ornament" {
  expect fitted("━━━━━━━━─────────═───\n───═─────────━━━━━━━━\n", page("cp437"))
    == "─────────────────═───\n───═─────────────────\n"
}

test "a spare arm is better than a break" { expect fitted("┌─┐\n└─┘", only("─│┼")) == "┼─┼\n┼─┼" }

test "improving never makes a figure worse" (rows: List<List<BoxCode>>, set: List<BoxCode>) {
  screen = only(boxes(set))
  known = glossary_for(tangle(rows), screen)
  pieces = line_piece.pieces_of(screen, known)
  for nodes in figure.find_all(Picture.parse(tangle(rows)), known) {
    var drawing = first_draft(nodes, pieces)
    draft_cost = drawing.cost()
    drawing.improve()
    expect drawing.cost() <= draft_cost
  }
}

fn is_all_joined(art: Str, screen: Target) -> Bool {
  known = glossary_for(art, screen)
  output = Picture.parse(fitted(art, screen))
  figure.find_all(Picture.parse(art), known).all(nodes => nodes.all(node => node.links.all(link => {
    near = arm_at(output, node.place, link.side, known)
    link.join.holds(near, arm_at(output, nodes[link.to].place, link.side.opposite(), known))
  })))
}

fn arm_at(output: Picture, place: Place, side: Side, known: Glossary) -> Weight? {
  known.fitted_shape(try output.char_at(place))?.arm(side)
}

table Page | label: Str {
  cp437    | "cp437"
  cp850    | "cp850"
  cp864    | "cp864"
  koi8_u   | "koi8-u"
  ascii    | "ascii"
}

test "no line breaks in a real code page" (rows: List<List<BoxCode>>, chosen: Page) {
  expect is_all_joined(tangle(rows), page(chosen.label))
}

test "ASCII stays out of the frames if the code page has lines" (
  rows: List<List<BoxCode>>,
  chosen: Page,
) {
  if chosen is not :ascii {
    expect fitted(tangle(rows), page(chosen.label))
      .char_list()
      .all(char => shape.stand_in(char) is none)
  }
}

test "no line breaks in a set with a cross of one weight" (
  rows: List<List<BoxCode>>,
  set: List<BoxCode>,
) {
  expect is_all_joined(tangle(rows), only(boxes(set) + each("┼", "╋", "╬", "+")))
}
