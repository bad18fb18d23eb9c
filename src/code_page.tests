fn encoded(name: Str, text: Str) -> List<u8>? {
  (try CodePage.named(name)).encode(text.char_list())
}

test "characters are encoded as the code page's bytes" {
  expect encoded("cp437", "╔═╕\r\n") == [0xc9, 0xcd, 0xb8, 13, 10]
  expect encoded("KOI8-R", "─") == [0x80]
  expect encoded("mac-arabic", " ") == [0x20]
  expect encoded("cp850", "╕") is none
  expect CodePage.named("ascii")?.chars().size == 128
}

test "only an encoding with one byte for each character is a code page" {
  name = each(
    "",
    "nonesuch",
    "a\u{0}b",
    "utf-8",
    "utf-16",
    "utf-7",
    "shift_jis",
    "hex",
    "rot13",
    "undefined",
  )
  expect CodePage.named(name) is none
}
