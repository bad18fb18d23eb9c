// Color codes are kept apart from the characters, so that they can't affect the drawing.
import ./pen { Pen }

pub const escape = '\u{1b}'

pub data Code {
  at: Int,  // how many characters of the uncolored text come before it
  written: List<Char>,
  numbers: List<u8>,
}

// Returns the uncolored text and its codes. An escape that isn't a good code stays in the text.
pub fn take_out(chars: [Char]) -> (List<Char>, List<Code>) {
  var uncolored = List<Char>(), codes = List<Code>(), done = 0
  while done < chars.size {
    if leading_code(chars[done..], uncolored.size) is some(code) {
      done += code.written.size
      codes.push(code)
    } else {
      uncolored.push(chars[done])
      done += 1
    }
  }

  (uncolored, codes)
}

fn leading_code(chars: [Char], at: Int) -> Code? {
  if chars.get(0) != escape or chars.get(1) != '[' { return none }

  var numbers = List<u8>(), number: u8 = 0
  for position in 2..chars.size {
    char = chars[position]
    if char is ';' | 'm' {
      numbers.push(replace(edit number, 0))
    } else {
      number = try u8.of(Int(number) * 10 + try char.to_digit(10))
    }

    if char == 'm' {
      if Pen().after(numbers) is none { return none }
      return Code { at, written: chars[..position + 1], numbers }
    }
  }

  none
}

// The codes have to be in order.
pub fn put_in(uncolored: [Char], codes: [Code]) -> List<Char> {
  var chars = List<Char>(), done = 0
  for code in codes {
    chars.extend(uncolored[done..code.at])
    chars.extend(code.written)
    done = code.at
  }

  chars.extend(uncolored[done..])
  chars
}
