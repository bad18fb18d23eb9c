// Splits text into the characters that show in columns of their own, and says how a Char behaves
// among others.
import unicode

pub const joiner = '\u{200d}'

// Returns each character's size in bytes, with its accents. What has no width, and nothing before
// it to belong to, is counted by itself.
pub fn sizes(text: Str) -> List<Int> {
  var found = List<Int>()
  for grapheme in unicode.graphemes(text) {
    if grapheme.char_count() == 1 {
      found.push(grapheme.size)
    } else {
      for part in split(grapheme) { found.push(part.size) }
    }
  }

  found
}

// Unicode joins some characters that take columns, such as ﾟ or a skin tone, to any neighbor.
fn split(grapheme: Str) -> List<Str> {
  var parts = List<Str>(), start = 0, last_visible = 0
  for (at, char) in unicode.char_indices(grapheme) {
    if at == 0 or unicode.char_width(char) == 0 { continue }
    if not continues_emoji(grapheme[last_visible..at], char) {
      parts.push(grapheme[start..at])
      start = at
    }

    last_visible = at
  }

  if parts.is_empty() { return [grapheme] }
  parts.push(grapheme[start..])
  if parts.sum(unicode.display_width) == unicode.display_width(grapheme) { return parts }

  // A stray character is tangled up in an emoji. Splitting those would add columns to the row, so
  // only the parts after the emoji's end are split off.
  emoji_end = parts.find_last_where(is_wider_than_first_char) else panic("only emoji share columns")
  rest = parts[emoji_end + 1..]
  [grapheme[..grapheme.size - rest.sum(part => part.size)]] + rest
}

// Only a piece of an emoji adds columns to the Char before it, as U+FE0F does to ♥, or a joiner and
// 💻 do to ﾟ.
fn is_wider_than_first_char(part: Str) -> Bool {
  unicode.display_width(part) > unicode.char_width(part.char_list()[0])
}

// `before` is the last Char that had a width, and all that has followed it in the grapheme.
fn continues_emoji(before: Str, char: Char) -> Bool {
  if is_flag_letter(char) { return before.char_list().any(is_flag_letter) }
  if is_pictograph(char) { return before.ends_with("{joiner}") }

  // A skin tone gives up its own columns to an emoji.
  unicode.display_width("{before}{char}") < unicode.display_width(before) + unicode.char_width(char)
}

fn is_flag_letter(char: Char) -> Bool { char is '\u{1f1e6}'..='\u{1f1ff}' }

pub fn width(chars: [Char]) -> Int { unicode.display_width(Text.from_chars(chars)) }

pub fn is_invisible(char: Char) -> Bool {
  unicode.is_default_ignorable(char) and unicode.char_width(char) == 0
}

// The next two ask Unicode's rules for graphemes by trial, so they agree with the rules by which
// `sizes` splits a row. 👩 and 💻 stand for any two emoji, since those rules treat them all alike.

// Says whether a joiner can make one picture of this and another emoji.
pub fn is_pictograph(char: Char) -> Bool { unicode.grapheme_count("{char}{joiner}💻") == 1 }

// Says whether a joiner reaches back past this, as it does past ﾟ, to an emoji that's before it.
pub fn is_bridge(char: Char) -> Bool { unicode.grapheme_count("👩{char}{joiner}💻") == 1 }
