// The characters that the old screen can show.

pub type Target { pub readonly chars: Set<Char> }
  claim @chars.has(' ')

// Returns none if there's no space, without which a blank column can't be drawn.
pub fn Target.from_chars(chars: [Char]) -> Target? {
  claim (result is not none) == chars.has(' ')
  claim if result is some(target) {
    every char: Char { target.has(char) == chars.has(char) }
  }

  if chars.has(' ') { Target { chars: Set.of(chars) } } else { none }
}

pub fn Target.has(self, char: Char) -> Bool { @chars.has(char) }
pub fn Target.has_all(self, chars: [Char]) -> Bool { chars.all(char => @has(char)) }

// Returns what's drawn when nothing in the set resembles the original.
pub fn Target.placeholder(self) -> Char {
  claim @has(result)

  if @has('?') { '?' } else { ' ' }
}
