// The target's characters for drawing lines, and how far each is from an original.
import unicode
import ./glossary { Glossary }
import ./shape { Shape, Side, Weight }
import ./target { Target }

pub data Piece { char: Char, shape: Shape }

// The placeholder is a piece with no arms, so even a target with no lines has one to choose.
pub fn pieces_of(target: Target, glossary: Glossary) -> List<Piece> {
  claim every piece in result {
    target.has(piece.char) and unicode.char_width(piece.char) == 1
  }

  var pieces: List<Piece> = [Piece { char: target.placeholder(), shape: Shape {} }]

  // They're sorted so that ties don't depend on the order in which the set was listed.
  for char in target.chars.keys().sorted() {
    if glossary.fitted_shape(char) is some(lines) and unicode.char_width(char) == 1 {
      pieces.push(Piece { char, shape: lines })
    }
  }

  pieces
}

// Costs compare field by field, so no amount of good looks pays for a wrong outline, and no outline
// pays for a break.
pub data Cost { breaks: Int = 0, outline: Int = 0, looks: Int = 0 }

pub Cost is Ordered

pub fn Cost.plus(self, other: Cost) -> Cost {
  Cost {
    breaks: @breaks + other.breaks,
    outline: @outline + other.outline,
    looks: @looks + other.looks,
  }
}

// ASCII counts against the outline, or a frame would gain a + to save a change of weight.
const ascii_stand_in = Cost { outline: 1 }
const added_arm = Cost { outline: 2 }
const lost_arm = Cost { outline: 4 }

// Heavy and double lines both stand out from light ones, so each is the other's best substitute.
table weight_distance(original: Weight, substitute: Weight) -> Int {
  _       | :universal => 0
  :light  | :light     => 0
  :heavy  | :heavy     => 0
  :double | :double    => 0
  :heavy  | :double    => 1
  :double | :heavy     => 1
  :heavy  | :light     => 4
  _       | _          => 3
}

// Returns the cost of drawing one shape as another, whatever its neighbors are.
pub fn distance(original: Shape, substitute: Shape) -> Cost {
  var cost = style_distance(original, substitute)
  for side in Side.all { cost = cost.plus(arm_distance(original, substitute, side)) }
  cost
}

fn style_distance(original: Shape, substitute: Shape) -> Cost {
  if substitute.style == original.style { return Cost {} }

  match substitute.style {
    :solid => Cost { looks: 1 }
    :arc | :two_dashes | :three_dashes | :four_dashes => Cost { looks: 2 }
    :ascii => ascii_stand_in
  }
}

fn arm_distance(original: Shape, substitute: Shape, side: Side) -> Cost {
  match (original.arm(side), substitute.arm(side)) {
    (none, none) => Cost {}
    (some(_), none) => lost_arm
    (some(before), some(after)) => Cost { looks: weight_distance(before, after) }
    (none, some(added)) => {
      // An added arm may carry a line straight on. One that bends it is as bad as a lost one.
      continued = original.arm(side.opposite()) else return lost_arm
      added_arm.plus(Cost { looks: weight_distance(continued, added) })
    }
  }
}

// Returns the position of the piece that's most like the shape.
pub fn nearest(original: Shape, pieces: [Piece]) -> Int {
  pieces.find_min_by(piece => distance(original, piece.shape)) else panic("there's a placeholder")
}

pub fn find(char: Char, pieces: [Piece]) -> Int? { pieces.find_where(piece => piece.char == char) }
