// Chooses the pieces for each figure together, so that its lines still join.
import ./figure { Link, Node }
import ./glossary { Glossary }
import ./line_piece { Cost, Piece }
import ./picture { Picture, Place }
import ./shape { Shape, Side, Weight }
import ./target { Target }

// Returns a position in `pieces` for each character of each figure that doesn't fit as it is.
pub fn choose_pieces(
  art: Picture,
  target: Target,
  glossary: Glossary,
  pieces: [Piece],
) -> Map<Place, Int> {
  claim every island: Set<Place> {
    if is_fitting_island(island, art, target, glossary) {
      every place in island { not result.has(place) }
    }
  }

  var choices = Map<Place, Int>()
  for nodes in figure.find_all(art, glossary) {
    if nodes.all(node => target.has_all(art.cell(node.place))) { continue }

    var drawing = first_draft(nodes, pieces)
    drawing.improve()
    drawing.put_back(nodes.map(node => line_piece.find(art.cell(node.place)[0], pieces)))
    for at, node in nodes { choices[node.place] = drawing.chosen[at] }
  }

  choices
}

// Says that these cells are all in the target's characters, and that no line joins them to others.
pub spec fn is_fitting_island(
  island: Set<Place>,
  art: Picture,
  target: Target,
  glossary: Glossary,
) -> Bool {
  figure.is_island(island, art, glossary) and every place in island {
    art.first_char(place.row, place.column) is not none
      and target.has_all(art.rows[place.row].cells[place.column])
  }
}

// A figure, with the position of the piece that's chosen for each node.
type Drawing { nodes: [Node], pieces: [Piece], chosen: List<Int> }

// Takes the best of each node's nearest piece and the whole figure in one weight. So nothing is
// broken if the target has every junction in any one weight.
fn first_draft(nodes: [Node], pieces: [Piece]) -> Drawing {
  var best = Drawing {
    nodes,
    pieces,
    chosen: nodes.map(node => line_piece.nearest(node.shape, pieces)),
  }

  if best.cost().breaks == 0 { return best }

  for weight in [Weight.light, Weight.double, Weight.heavy] {
    draft = Drawing { nodes, pieces, chosen: nodes.map(node => nearest_in(weight, node, pieces)) }
    if draft.cost() < best.cost() { best = draft }
  }

  best
}

fn nearest_in(weight: Weight, node: Node, pieces: [Piece]) -> Int {
  pieces.find_min_by(piece => {
    misfits = node.links.count(link => not offers(piece.shape.arm(link.side), weight))
    (misfits, line_piece.distance(node.shape, piece.shape))
  }) else panic("there's a placeholder")
}

fn offers(arm: Weight?, weight: Weight) -> Bool { arm == weight or arm == Weight.universal }

fn Drawing.shape(self, at: Int) -> Shape { @pieces[@chosen[at]].shape }

// Says whether a node's link would be broken if the node were drawn as `lines`.
fn Drawing.breaks(self, link: Link, lines: Shape) -> Bool {
  not link.join.holds(lines.arm(link.side), @shape(link.to).arm(link.side.opposite()))
}

fn Drawing.cost_as(self, at: Int, lines: Shape) -> Cost {
  node = @nodes[at]
  Cost {
    ..line_piece.distance(node.shape, lines),
    breaks: node.links.count(link => @breaks(link, lines)),
  }
}

// Each break is counted from both of its sides.
fn Drawing.cost(self) -> Cost {
  var total = Cost {}
  for at in 0..@nodes.size { total = total.plus(@cost_as(at, @shape(at))) }
  total
}

// A piece that's tried at a node, as the node's position and the piece's.
type Attempt = (Int, Int)

// Every cell of a long line suggests the same change to all of it, so a round stops trying a change
// after this many failures. That keeps a round's failed work in proportion to the figure's size.
const max_failures = 8

// A long repeating pattern can go on improving a little at a time, so the steps are limited too.
// Ordinary figures finish well inside this.
const steps_per_figure = 500_000
const steps_per_node_and_piece = 4

// Tries changes until a whole round finds none that helps, or it runs out of steps.
fn Drawing.improve(edit self) {
  // The work grows no faster than the figure. These are the calls that go through all the pieces.
  claim Drawing.promising_pieces.calls.size + Drawing.best_match.calls.size
    <= 500_000 + 4 * @nodes.size * @pieces.size
  claim terminates

  var steps_left: Size = steps_per_figure + steps_per_node_and_piece * @nodes.size * @pieces.size
  loop {
    decreases steps_left

    if not @try_each_node(edit steps_left) { return }
  }
}

// Makes one round, and says whether to make another.
fn Drawing.try_each_node(edit self, edit steps_left: Size) -> Bool {
  claim Drawing.promising_pieces.calls.size + Drawing.best_match.calls.size
    <= old steps_left - steps_left
  claim if result { steps_left < old steps_left }

  var failures = Map<Attempt, Int>(), has_improved = false
  for at in 0..@nodes.size {
    if steps_left == 0 { return false }

    steps_left -= 1
    for piece in @promising_pieces(at) {
      if @try_change(at, piece, edit failures, edit steps_left) {
        has_improved = true
        break
      }
    }
  }

  has_improved
}

// Returns the pieces that are nearer to the original or would mend a break, nearest first.
fn Drawing.promising_pieces(self, at: Int) -> List<Int> {
  node = @nodes[at]
  current = line_piece.distance(node.shape, @shape(at))
  broken = node.links.filter(link => @breaks(link, @shape(at)))
  var found = List<(Cost, Int)>()
  for position, piece in @pieces {
    distance = line_piece.distance(node.shape, piece.shape)
    may_mend = broken.any(link => piece.shape.arm(link.side) is not none)
    if distance < current or may_mend { found.push((distance, position)) }
  }

  found.sorted().map(((_, position)) => position)
}

// Gives a node a new piece, and carries the change along each line that it would break. No node
// changes twice. If the figure is no better for it, puts everything back and returns false.
fn Drawing.try_change(
  edit self,
  start: Int,
  piece: Int,
  edit failures: Map<Attempt, Int>,
  edit steps_left: Size,
) -> Bool {
  claim Drawing.best_match.calls.size + steps_left <= old steps_left

  var previous = Map<Int, Int>(), before = Cost {}, after = Cost {}, waiting = Deque<Int>()
  waiting.push_back(start)
  while waiting.pop_front() is some(at) {
    decreases (steps_left, waiting.size)

    if previous.has(at) { continue }
    if steps_left == 0 { break }

    steps_left -= 1
    replacement = if at == start { piece } else { @best_match(at, previous) }
    if failures.get((at, replacement)) == max_failures { break }

    previous[at] = @chosen[at]
    before = before.plus(@cost_as(at, @shape(at)))
    @chosen[at] = replacement
    after = after.plus(@cost_as(at, @shape(at)))
    for link in @nodes[at].links {
      if @breaks(link, @shape(at)) { waiting.push_back(link.to) }
    }
  }

  if after < before { return true }

  for at, original in previous {
    failures.increment((at, @chosen[at]))
    @chosen[at] = original
  }

  false
}

// Returns the piece that joins the neighbors that have changed, keeps the node's outline, and
// disturbs the fewest other neighbors, in that order.
fn Drawing.best_match(self, at: Int, changed: Map<Int, Int>) -> Int {
  settled = @nodes[at].links.filter(link => changed.has(link.to))
  @pieces.find_min_by(piece => {
    cost = @cost_as(at, piece.shape)
    (settled.count(link => @breaks(link, piece.shape)), cost.outline, cost.breaks, cost.looks)
  }) else panic("there's a placeholder")
}

// Undoes every change that no join needs, since the search is local and can leave some.
// `originals` has each node's own piece, if it's in the set.
fn Drawing.put_back(edit self, originals: [Int?]) {
  group = @largest_free_group(originals.map(piece => piece is not none))
  for at, original in originals {
    if group[at] and original is some(piece) { @chosen[at] = piece }
  }
}

// Says which nodes can go back as drawn. The others are those that the set lacks, and those that
// have to stay changed to join them, directly or through each other.
fn Drawing.largest_free_group(self, is_in_set: [Bool]) -> List<Bool> {
  require is_in_set.size == @nodes.size
  claim @can_put_back(result, is_in_set)
  claim @covers_every_group(result, is_in_set)

  var is_free = copy is_in_set, waiting = List<Int>()
  for at in 0..@nodes.size {
    invariant every other in 0..at { is_free[other] or waiting.has(other) }
    invariant every other in waiting { is_free.get(other) == false }

    if not is_free[at] { waiting.push(at) }
  }

  while waiting.pop() is some(at) {
    // Only a node that's still waiting could lose a join, so none can at the end.
    invariant every other in 0..@nodes.size { waiting.has(other) or @stays_joined(other, is_free) }

    for done, link in @nodes[at].links {
      invariant is_within(is_free, is_in_set) and @covers_every_group(is_free, is_in_set)
      invariant not is_free[at] and every other in waiting { is_free.get(other) == false }
      invariant every other in 0..@nodes.size {
        other == at or waiting.has(other) or @stays_joined(other, is_free)
      }

      invariant every earlier in @nodes[at].links[..done] { @survives(at, earlier, is_free) }

      if is_free[link.to] and @pins_neighbor(at, link) {
        is_free[link.to] = false
        waiting.push(link.to)
      }
    }
  }

  is_free
}

// Says whether a link holds now, but wouldn't if only the neighbor went back as drawn.
fn Drawing.pins_neighbor(self, at: Int, link: Link) -> Bool {
  lines = @shape(at)
  not @breaks(link, lines) and not link.join.holds(lines.arm(link.side), link.join.far)
}

// Says that the set has all of the group, and that putting it back breaks no join. Its own nodes
// join as they were drawn, so the links that matter are those that lead into it.
spec fn Drawing.can_put_back(self, group: [Bool], is_in_set: [Bool]) -> Bool {
  is_within(group, is_in_set) and every at in 0..@nodes.size { @stays_joined(at, group) }
}

spec fn Drawing.covers_every_group(self, largest: [Bool], is_in_set: [Bool]) -> Bool {
  every group: List<Bool> {
    if @can_put_back(group, is_in_set) { is_within(group, largest) }
  }
}

spec fn Drawing.stays_joined(self, at: Int, group: [Bool]) -> Bool {
  node = @nodes.get(at) else return true
  every link in node.links { @survives(at, link, group) }
}

spec fn Drawing.survives(self, at: Int, link: Link, group: [Bool]) -> Bool {
  if group.get(at) == true or group.get(link.to) != true { return true }

  (near, far) = (@arm(at, link.side), @arm(link.to, link.side.opposite()))
  link.join.holds(near, link.join.far) or not link.join.holds(near, far)
}

spec fn Drawing.arm(self, at: Int, side: Side) -> Weight? {
  @pieces.get(try @chosen.get(at))?.shape.arm(side)
}

spec fn is_within(group: [Bool], other: [Bool]) -> Bool {
  group.size == other.size and every at, is_member in group { other[at] or not is_member }
}
