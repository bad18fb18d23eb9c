fn expect_characters(parts: List<Text>) {
  expect sizes(parts.join("")) == parts.map(part => part.size)
}

test "an accent belongs to its letter, and a sign that takes a column doesn't" {
  expect_characters(["e\u{301}", "ﾟ\u{301}", "ﾟ", "น\u{e49}", "\u{e33}", "\u{1100}\u{1161}"])
}

test "an emoji that shows as one picture is one character" {
  emoji = each(
    "👍🏽",
    "☝\u{fe0f}🏽",
    "🇫🇮",
    "1\u{fe0f}\u{20e3}",
    "🧑🏽\u{200d}🤝\u{200d}🧑🏿",
    "🏳\u{200d}⚧",
    "🏴\u{e0067}\u{e0062}\u{e0073}\u{e0063}\u{e0074}\u{e007f}",
  )
  expect_characters([emoji, emoji, "ﾟ"])
}

test "a second skin tone is a character of its own" { expect_characters(["👍🏽", "🏽", "🏽"]) }

test "an emoji isn't split where that would change its width" {
  expect_characters(["👩ﾟ\u{200d}💻", "ﾟ", "\u{d4e}♥\u{fe0f}", "ﾟ"])
}

test "the characters of any five clinging Chars take the same columns as the whole" {
  chars = "1☝👩🏽ﾟ🇦\u{200d}\u{fe0f}\u{d4e}\u{600}".char_list()
  var texts: List<Text> = [""]
  for _ in 0..5 {
    texts = texts.flat_map(text => chars.map(char => "{text}{char}"))
  }

  for text in texts {
    parts = unicode.graphemes(text).list().flat_map(grapheme => split(grapheme))
    expect parts.sum(unicode.display_width) == unicode.display_width(text)
  }
}
