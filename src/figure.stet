// Finds which box-drawing characters are connected, since they have to be redrawn together.
import ./glossary { Glossary }
import ./picture { Picture, Place }
import ./shape { Shape, Side, Weight }

// Two arms that meet in the original art, as seen from one of their cells.
pub data Join { near: Weight, far: Weight }

// Says whether the lines still join with these arms. Different weights only count as joined if
// that's how the artist drew them.
pub fn Join.holds(self, near: Weight?, far: Weight?) -> Bool {
  (some(ours), some(theirs)) = (near, far) else return false
  ours == theirs or ours is :universal or theirs is :universal or (ours == @near and theirs == @far)
}

pub fn neighbor(place: Place, side: Side) -> Place {
  Place { row: place.row + side.row_step, column: place.column + side.column_step }
}

fn shape_at(art: Picture, place: Place, glossary: Glossary) -> Shape? {
  glossary.drawn_shape(try art.char_at(place))
}

pub fn join_at(art: Picture, place: Place, side: Side, glossary: Glossary) -> Join? {
  near = try shape_at(art, place, glossary)?.arm(side)
  far = try shape_at(art, neighbor(place, side), glossary)?.arm(side.opposite())
  Join { near, far }
}

// `to` is the neighbor's position in the figure.
pub data Link { side: Side, join: Join, to: Int }
pub data Node { place: Place, shape: Shape, links: List<Link> }

// Characters that can all be reached from each other by following lines.
pub type Figure = List<Node>

pub fn find_all(art: Picture, glossary: Glossary) -> List<Figure> {
  var figures = List<Figure>(), positions = Map<Place, Int>()
  for row, line in art.rows {
    for column in 0..line.cells.size {
      place = Place { row, column }
      if shape_at(art, place, glossary) is not none and not positions.has(place) {
        figures.push(follow(art, place, glossary, edit positions))
      }
    }
  }

  figures
}

// Follows the lines from `start`, and records each character's position in the figure.
fn follow(
  art: Picture,
  start: Place,
  glossary: Glossary,
  edit positions: Map<Place, Int>,
) -> Figure {
  var nodes = List<Node>()
  var reached: List<Place> = [start]
  positions[start] = 0
  while nodes.size < reached.size {
    place = reached[nodes.size]
    var links = List<Link>()
    for side in Side.all {
      join = join_at(art, place, side, glossary) else continue
      next = neighbor(place, side)
      to = positions.get_or_insert(next, reached.size)
      if to == reached.size { reached.push(next) }
      links.push(Link { side, join, to })
    }

    lines = shape_at(art, place, glossary) else panic("only lines are followed")
    nodes.push(Node { place, shape: lines, links })
  }

  nodes
}
