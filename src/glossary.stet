// What Python's unicodedata says about the characters in one run.
import ./python { Python }
import ./shape { Reading, Shape }

data Entry { name: Text, reading: Reading }

pub type Glossary { entries: Map<Char, Entry> }
  claim every _, entry in @entries { entry.reading == shape.read_name(entry.name) }

pub fn Glossary.look_up(chars: [Char]) -> Glossary {
  // Every name that Python gives is read.
  claim any Python.names(_) returned names {
    every char, name in names { result.reading(char) == shape.read_name(name) }
  }

  var entries = Map<Char, Entry>()
  for char, name in Python.names(Text.from_chars(Set.of(chars).keys())) {
    entries[char] = Entry { name, reading: shape.read_name(name) }
  }

  Glossary { entries }
}

pub fn Glossary.reading(self, char: Char) -> Reading {
  @entries.get(char)?.reading else :not_box_drawing
}

// Returns the lines that a character draws in the original art, where a hyphen is just text.
pub fn Glossary.drawn_shape(self, char: Char) -> Shape? {
  if @reading(char) is :lines(lines) { lines } else { none }
}

// Returns the lines that a character draws when it's used as a substitute.
pub fn Glossary.fitted_shape(self, char: Char) -> Shape? {
  @drawn_shape(char) else shape.stand_in(char)
}

pub fn code_point(char: Char) -> Text { "U+{Int(char).hex(4).upper_ascii()}" }

pub fn Glossary.describe(self, char: Char) -> Text {
  entry = @entries.get(char) else return "{code_point(char)} (no name)"
  "{code_point(char)} {entry.name}"
}
