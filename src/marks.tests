import unicode
import ./conversion { Conversion }
import ./samples { converted, fitted, only, page }

// Marks the given output, in place of the one that the program would choose.
fn compare(art: Str, output: Str, screen: Target) -> Text {
  given = Conversion { ..converted(art, screen), fitted: Picture.parse(output) }
  given.comparison().marks().map(row => Text.from_chars(row.map(mark => mark.symbol))).join("\n")
}

fn marked(art: Str, screen: Target) -> Text { compare(art, fitted(art, screen), screen) }

test "each kind of compromise has its mark" {
  expect marked("a ╭ ━ ╵ ★ ╳ 猫.", page("cp437")) == ". s w a ~ ? x ."
}

test "a break is marked on both sides" {
  expect marked("┌──\n│\n│", only("─│")) == "!..\n!\n."
  expect marked("── │", only("?")) == "!! x"
}

test "lines whose weights no longer match are broken" {
  expect compare("────", "──══", page("cp437")) == ".!!w"
  expect compare("────", "--==", page("ascii")) == "s!!w"
  expect compare("────", "-+==", page("ascii")) == "saww"
}

test "lines that never joined aren't broken" { expect marked("━┃━", page("cp437")) == "www" }

test "a name that isn't understood is flagged even if the character is kept" {
  expect marked("─🮯─", only("─🮯")) == ".?."
}

test "a prefix doesn't hide the box-drawing character that follows it" {
  expect marked("\u{600}╳", only("X?")) == "?"
  expect marked("\u{d4e}\u{d4e}╳", only("X?")) == "xx?"
  expect marked("\u{d4e}━━", only("?")) == "x!!"
  expect fitted("━\u{600}━━", only("─?")) == "───"
}

test "a tab that the set lacks becomes spaces" {
  expect fitted("\ta", only("a?")) == "        a"
  expect marked("\ta", only("a?")) == "~       ."
}

test "a character that only lost an invisible one isn't marked as missing" {
  expect marked("猫\u{200b}a\u{200b}", only("猫a?")) == "~ ~"
}

test "a changed color is marked only where nothing else is wrong" {
  expect compare("^[101ma 猫★╳──^[0ma", "a 猫*╳─ a", only("a猫*╳─")) == "ccc ~?!!."
}

test "a space's or a tab's foreground doesn't count, but an accent's does" {
  text = "a \t \u{301}"
  expect compare("^[38;5;51m{text}", text, only(text)) == "c       c"
}

// Above these there are only ideographs, invisible characters and private ones.
fn visible_chars() -> List<Char> {
  chars = List.filled_by(0x20000, code => code).filter_map(code => Char.of(u32(code)))
  chars.filter(char => unicode.char_width(char) > 0)
}

// Returns every character that takes columns, and that Unicode joins to either side of this one.
fn clinging_to(neighbor: Str) -> List<Text> {
  chars = visible_chars().map(char => "{char}")
  chars.filter(char => unicode.grapheme_count("{neighbor}{char}{neighbor}") < 3)
}

fn expect_independent<E>(chars: [Text], neighbor: Str, convert: fn(Str) -> Text fails E) {
  side = convert(neighbor)
  apart = convert(chars.join("\n")).lines().map(alone => "{side}{alone}{side}")
  expect convert(chars.map(char => "{neighbor}{char}{neighbor}").join("\n")) == apart.join("\n")
}

test "a character that takes columns is fitted and marked among others as it is alone" {
  neighbor = each("(", " ", "│", "★", "猫", "👍🏽", "🇫🇮", "क\u{94d}", "\u{1100}")
  chars = clinging_to(neighbor)
  expect chars.has("ﾟ") and chars.has("🏽") and chars.has("\u{d4e}")

  screen = page("ascii")
  expect_independent(chars, neighbor, art => fitted(art, screen))
  expect_independent(chars, neighbor, art => marked(art, screen))
}

test "every mathematical sign with a negating stroke is kept whole, or marked as missing" {
  stroke = each("\u{337}", "\u{338}", "\u{20d2}", "\u{20e5}")
  carried = each("{stroke}", "\u{301}{stroke}", "{stroke}\u{336}", "\u{fe00}{stroke}")
  signs = visible_chars().filter(char => unicode.category(char) is :math_symbol)
  art = signs.map(sign => "{sign}{carried}").join("\n")
  all_but_stroke = "{Text.from_chars(signs)}?\u{301}\u{336}\u{fe00}"
  expect fitted(art, only(all_but_stroke + stroke)) == art
  expect fitted(art, only(all_but_stroke)).words().list().join("") == "?".repeat(signs.size)
  expect marked(art, only(all_but_stroke)).words().list().join("") == "x".repeat(signs.size)
}
