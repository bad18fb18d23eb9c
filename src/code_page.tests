fn encoded(name: Str, text: Str) -> List<u8>? {
  (try CodePage.named(name)).encode(text.char_list())
}

test "characters are encoded as the code page's bytes" {
  expect encoded("cp437", "╔═╕\r\n") == [0xc9, 0xcd, 0xb8, 13, 10]
  expect encoded("KOI8-R", "─") == [0x80]
  expect encoded("mac-arabic", " ") == [0x20]
  expect encoded("cp850", "╕") is none
  expect CodePage.named("ascii")?.chars().size == 128
}

test "only an encoding with one byte for each character is a code page" {
  name = each(
    "",
    "nonesuch",
    "a\u{0}b",
    "utf-8",
    "utf-16",
    "utf-7",
    "shift_jis",
    "hex",
    "rot13",
    "undefined",
  )
  expect CodePage.named(name) is none
}

fn pc_encoded(text: Str) -> List<u8>? {
  (try CodePage.named("cp437")).with_pc_symbols().encode(text.char_list())
}

test "the PC's symbols are encoded as its bytes, beside cp437's own" {
  expect pc_encoded("☺☻♥♦♣♠•◘♂♀♫☼") == [1, 2, 3, 4, 5, 6, 7, 8, 11, 12, 14, 15]
  expect pc_encoded("►◄↕‼¶§▬↨↑↓→") == [16, 17, 18, 19, 20, 21, 22, 23, 24, 25, 26]
  expect pc_encoded("∟↔▲▼⌂") == [28, 29, 30, 31, 127]
  expect pc_encoded("╔é\t\u{1b}\r\n") == [0xc9, 0x82, 9, 27, 13, 10]
}

test "no symbol is encoded as a tab, a line ending or an escape" {
  expect pc_encoded(each("○", "◙", "♪", "←")) is none
}

test "cp437 itself has none of the PC's symbols" {
  for (symbol, _) in pc.symbols { expect encoded("cp437", "{symbol}") is none }
}
