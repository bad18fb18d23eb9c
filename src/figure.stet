// Finds which box-drawing characters are connected, since they have to be redrawn together.
import ./glossary { Glossary }
import ./picture { Picture, Place }
import ./shape { Shape, Side, Weight }

// Two arms that meet in the original art, as seen from one of their cells.
pub data Join { near: Weight, far: Weight }

// Says whether the lines still join with these arms. Different weights only count as joined if
// that's how the artist drew them.
pub fn Join.holds(self, near: Weight?, far: Weight?) -> Bool {
  (some(ours), some(theirs)) = (near, far) else return false
  ours == theirs or ours is :universal or theirs is :universal or (ours == @near and theirs == @far)
}

pub fn neighbor(place: Place, side: Side) -> Place {
  Place { row: place.row + side.row_step, column: place.column + side.column_step }
}

fn shape_at(art: Picture, place: Place, glossary: Glossary) -> Shape? {
  glossary.drawn_shape(try art.char_at(place))
}

pub fn join_at(art: Picture, place: Place, side: Side, glossary: Glossary) -> Join? {
  claim if result is not none {
    every island: Set<Place> {
      if is_island(island, art, glossary) { island.has(neighbor(place, side)) == island.has(place) }
    }
  }

  near = try shape_at(art, place, glossary)?.arm(side)
  far = try shape_at(art, neighbor(place, side), glossary)?.arm(side.opposite())
  Join { near, far }
}

// `to` is the neighbor's position in the figure.
pub data Link { side: Side, join: Join, to: Int }
pub data Node { place: Place, shape: Shape, links: List<Link> }

// Characters that can all be reached from each other by following lines.
pub type Figure = List<Node>

pub fn find_all(art: Picture, glossary: Glossary) -> List<Figure> {
  // No figure lies partly on an island.
  claim every island: Set<Place> {
    if is_island(island, art, glossary) {
      every nodes in result { is_all_or_none(nodes, island) }
    }
  }

  var figures = List<Figure>(), positions = Map<Place, Int>()
  for row, line in art.rows {
    for column in 0..line.cells.size {
      place = Place { row, column }
      if shape_at(art, place, glossary) is not none and not positions.has(place) {
        figures.push(follow(art, place, glossary, edit positions))
      }
    }
  }

  figures
}

// Follows the lines from `start`, and records each character's position in the figure.
fn follow(
  art: Picture,
  start: Place,
  glossary: Glossary,
  edit positions: Map<Place, Int>,
) -> Figure {
  claim every island: Set<Place> {
    if is_island(island, art, glossary) {
      every node in result { island.has(node.place) == island.has(start) }
    }
  }

  var nodes = List<Node>()
  var reached: List<Place> = [start]
  positions[start] = 0
  while nodes.size < reached.size {
    invariant stays_with(start, reached, art, glossary)

    place = reached[nodes.size]
    var links = List<Link>()
    for side in Side.all {
      join = join_at(art, place, side, glossary) else continue
      next = neighbor(place, side)
      to = positions.get_or_insert(next, reached.size)
      if to == reached.size { reached.push(next) }
      links.push(Link { side, join, to })
    }

    lines = shape_at(art, place, glossary) else panic("only lines are followed")
    nodes.push(Node { place, shape: lines, links })
  }

  nodes
}

// The rest is for the claims, and mustn't use the code's own ways to find a neighbor or an arm.

// Says that no line joins a cell that's in the set to one that isn't.
pub spec fn is_island(island: Set<Place>, art: Picture, glossary: Glossary) -> Bool {
  every one: Place {
    every other: Place {
      if leads_to(one, other, art, glossary) { island.has(one) == island.has(other) }
    }
  }
}

// Says that a line runs right or down from one cell to the next.
spec fn leads_to(one: Place, other: Place, art: Picture, glossary: Glossary) -> Bool {
  near = lines_at(art, one.row, one.column, glossary)
  far = lines_at(art, other.row, other.column, glossary)
  match (other.row - one.row, other.column - one.column) {
    (0, 1) => near.right is not none and far.left is not none
    (1, 0) => near.down is not none and far.up is not none
    else => false
  }
}

pub spec fn lines_at(art: Picture, row: Int, column: Int, glossary: Glossary) -> Shape {
  char = art.first_char(row, column) else return Shape {}
  if glossary.reading(char) is :lines(lines) { lines } else { Shape {} }
}

spec fn stays_with(start: Place, places: [Place], art: Picture, glossary: Glossary) -> Bool {
  every island: Set<Place> {
    if is_island(island, art, glossary) {
      every place in places { island.has(place) == island.has(start) }
    }
  }
}

pub spec fn is_all_or_none(nodes: [Node], places: Set<Place>) -> Bool {
  every node in nodes { places.has(node.place) == places.has(nodes[0].place) }
}
