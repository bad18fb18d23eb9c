// The arms of a box-drawing character, and how they're read from its Unicode name.

// The steps lead to the neighbor on that side.
pub table Side | row_step: Int | column_step: Int {
  up           | -1            | 0
  down         | 1             | 0
  left         | 0             | -1
  right        | 0             | 1
}

pub fn Side.opposite(self) -> Side {
  match self {
    :up => :down
    :down => :up
    :left => :right
    :right => :left
  }
}

// No name gives `universal`. It's for ASCII's +, which is drawn against both - and =.
pub type Weight = light | heavy | double | universal
pub type Style = solid | arc | two_dashes | three_dashes | four_dashes | ascii

pub data Shape {
  up: Weight? = none,
  down: Weight? = none,
  left: Weight? = none,
  right: Weight? = none,
  style: Style = :solid,
}

pub fn Shape.arm(self, side: Side) -> Weight? {
  match side {
    :up => @up
    :down => @down
    :left => @left
    :right => @right
  }
}

fn Shape.set_arm(edit self, side: Side, weight: Weight) {
  match side {
    :up => @up = weight
    :down => @down = weight
    :left => @left = weight
    :right => @right = weight
  }
}

pub type Reading = lines(Shape) | unreadable | not_box_drawing

const style_phrases: List<(Text, Style)> = [
  (" ARC ", :arc),
  (" DOUBLE DASH ", :two_dashes),
  (" TRIPLE DASH ", :three_dashes),
  (" QUADRUPLE DASH ", :four_dashes),
]

table weight_named(word: Str) -> Weight? {
  "LIGHT" or "SINGLE" => :light
  "HEAVY"             => :heavy
  "DOUBLE"            => :double
  else                => none
}

fn sides_named(word: Str) -> List<Side>? {
  match word {
    "UP" => [:up]
    "DOWN" => [:down]
    "LEFT" => [:left]
    "RIGHT" => [:right]
    "VERTICAL" => [:up, :down]
    "HORIZONTAL" => [:left, :right]
    else => none
  }
}

pub fn read_name(name: Str) -> Reading {
  // A box-drawing name is either understood or flagged, and never passed over as text.
  claim (result is not :not_box_drawing) == name.starts_with("BOX DRAWINGS ")

  description = name.strip_prefix("BOX DRAWINGS ") else return :not_box_drawing
  if read_description(description) is some(shape) { :lines(shape) } else { :unreadable }
}

// The style is taken out first, since the DOUBLE in DOUBLE DASH isn't a weight.
fn read_description(description: Str) -> Shape? {
  for (phrase, style) in style_phrases {
    if description.contains(phrase) { return read_arms(description.replace(phrase, " "), style) }
  }

  read_arms(description, :solid)
}

// Reads clauses such as "UP HEAVY AND RIGHT DOWN LIGHT". A clause with no weight has the previous
// one's, as in "LIGHT DOWN AND RIGHT".
fn read_arms(clauses: Str, style: Style) -> Shape? {
  var shape = Shape { style }
  var weight: Weight? = none
  for clause in clauses.split_text(" AND ") {
    weights = clause.words().filter_map(word => weight_named(word))
    directions = clause.words().filter(word => weight_named(word) is none)
    if weights.size > 1 or directions.is_empty() { return none }

    weight = weights.first() else weight
    for direction in directions {
      for side in try sides_named(direction) {
        if shape.arm(side) is not none { return none }
        shape.set_arm(side, try weight)
      }
    }
  }

  shape
}

// Returns the lines that an ASCII character draws when it stands in for a box-drawing one.
pub fn stand_in(char: Char) -> Shape? {
  match char {
    '-' => Shape { left: :light, right: :light, style: :ascii }
    '=' => Shape { left: :double, right: :double, style: :ascii }
    '|' => Shape { up: :light, down: :light, style: :ascii }
    '+' => Shape {
      up: :universal,
      down: :universal,
      left: :universal,
      right: :universal,
      style: :ascii,
    }
    else => none
  }
}
