// Color codes are kept apart from the characters, so that they can't affect the drawing.
import ./color { ScreenLook }
import ./pen { Pen }

pub const escape = '\u{1b}'

pub data Code {
  at: Int,  // how many characters of the uncolored text come before it
  written: List<Char>,
  numbers: List<u8>,
}

// Says whether the old screen knows all of its numbers.
pub fn Code.is_known(self) -> Bool {
  @numbers.all(number => number is 0 | 1 | 5 | 30..=37 | 40..=47)
}

// Returns a code that gives this look, whatever came before it.
pub fn Code.showing(look: ScreenLook, at: Int) -> Code {
  claim result.suits_screen()

  var numbers: List<u8> = [0]
  if look != color.plain {
    if look.foreground >= 8 { numbers.push(1) }
    if look.blinks or look.background >= 8 { numbers.push(5) }
    numbers.push(30 + look.foreground % 8)
    numbers.push(40 + look.background % 8)
  }

  listed = numbers.map(number => "{number}").join(";")
  Code { at, written: "{escape}[{listed}m".char_list(), numbers }
}

// Returns the uncolored text and its codes. An escape that isn't a good code stays in the text.
pub fn take_out(chars: [Char]) -> (List<Char>, List<Code>) {
  claim woven(result.0, result.1) == chars
  claim if not chars.has(escape) { result.1.is_empty() }

  var uncolored = List<Char>(), codes = List<Code>(), done = 0
  while done < chars.size {
    invariant 0 <= done <= chars.size and woven(uncolored, codes) == chars[..done]
    invariant every code in codes { 0 <= code.at <= uncolored.size }

    if leading_code(chars[done..], uncolored.size) is some(code) {
      done += code.written.size
      codes.push(code)
    } else {
      uncolored.push(chars[done])
      done += 1
    }
  }

  (uncolored, codes)
}

fn leading_code(chars: [Char], at: Int) -> Code? {
  claim if result is some(code) {
    code.at == at
      and code.written.size <= chars.size
      and code.written == chars[..code.written.size]
      and chars[0] == escape
  }

  if chars.get(0) != escape or chars.get(1) != '[' { return none }

  var numbers = List<u8>(), number: u8 = 0
  for position in 2..chars.size {
    char = chars[position]
    if char is ';' | 'm' {
      numbers.push(replace(edit number, 0))
    } else {
      number = try u8.of(Int(number) * 10 + try char.to_digit(10))
    }

    if char == 'm' {
      if Pen().after(numbers) is none { return none }
      return Code { at, written: chars[..position + 1], numbers }
    }
  }

  none
}

// The codes have to be in order.
pub fn put_in(uncolored: [Char], codes: [Code]) -> List<Char> {
  claim result == woven(uncolored, codes)

  var chars = List<Char>(), done = 0
  for count, code in codes {
    invariant done == if count == 0 { 0 } else { codes[count - 1].at }

    // What's been written is the text up to the end of the last code.
    invariant 0 <= done <= uncolored.size and chars == woven(uncolored[..done], codes[..count])

    chars.extend(uncolored[done..code.at])
    chars.extend(code.written)
    done = code.at
  }

  chars.extend(uncolored[done..])
  chars
}

// The rest is for the claims.

// The uncolored text, whole and in order, with each code at its place.
pub spec fn woven(uncolored: [Char], codes: [Code]) -> [Char] {
  last = codes.last() else return uncolored
  at = last.at.clamp(0, uncolored.size)
  woven(uncolored[..at], codes[..codes.size - 1]) + last.written + uncolored[at..]
}

// The claims' own list, so that they don't share a slip in `is_known`.
pub spec fn Code.suits_screen(self) -> Bool {
  every number in @numbers {
    number <= 1 or number == 5 or 30 <= number <= 37 or 40 <= number <= 47
  }
}
