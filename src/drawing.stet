// Chooses the pieces for each figure together, so that its lines still join.
import ./figure { Link, Node }
import ./glossary { Glossary }
import ./palette { Cost, Piece }
import ./picture { Picture, Place }
import ./shape { Shape, Weight }

// Returns a position in `pieces` for each box-drawing character whose name is understood.
pub fn choose_pieces(art: Picture, glossary: Glossary, pieces: [Piece]) -> Map<Place, Int> {
  var choices = Map<Place, Int>()
  for nodes in figure.find_all(art, glossary) {
    drawing = first_draft(nodes, pieces)
    for at, node in nodes { choices[node.place] = drawing.chosen[at] }
  }

  choices
}

// A figure, with the position of the piece that's chosen for each node.
type Drawing { nodes: [Node], pieces: [Piece], chosen: List<Int> }

// Takes the best of each node's nearest piece and the whole figure in one weight. So nothing is
// broken if the target has every junction in any one weight.
fn first_draft(nodes: [Node], pieces: [Piece]) -> Drawing {
  var best = Drawing {
    nodes,
    pieces,
    chosen: nodes.map(node => palette.nearest(node.shape, pieces)),
  }

  if best.cost().breaks == 0 { return best }

  for weight in [Weight.light, Weight.double, Weight.heavy] {
    draft = Drawing { nodes, pieces, chosen: nodes.map(node => nearest_in(weight, node, pieces)) }
    if draft.cost() < best.cost() { best = draft }
  }

  best
}

fn nearest_in(weight: Weight, node: Node, pieces: [Piece]) -> Int {
  pieces.find_min_by(piece => {
    misfits = node.links.count(link => not offers(piece.shape.arm(link.side), weight))
    (misfits, palette.distance(node.shape, piece.shape))
  }) else panic("there's a placeholder")
}

fn offers(arm: Weight?, weight: Weight) -> Bool { arm == weight or arm == Weight.universal }

fn Drawing.shape(self, at: Int) -> Shape { @pieces[@chosen[at]].shape }

// Says whether a node's link would be broken if the node were drawn as `lines`.
fn Drawing.breaks(self, link: Link, lines: Shape) -> Bool {
  not link.join.holds(lines.arm(link.side), @shape(link.to).arm(link.side.opposite()))
}

fn Drawing.cost_as(self, at: Int, lines: Shape) -> Cost {
  node = @nodes[at]
  Cost {
    ..palette.distance(node.shape, lines),
    breaks: node.links.count(link => @breaks(link, lines)),
  }
}

// Each break is counted from both of its sides.
fn Drawing.cost(self) -> Cost {
  var total = Cost {}
  for at in 0..@nodes.size { total = total.plus(@cost_as(at, @shape(at))) }
  total
}
