import ./glossary
import ./samples { Oddity, converted, only }

fn map_of(art: Str, set: Str) -> Text { converted(art, only(set)).map() }

test "art that fits has no compromises" { expect map_of("─ │", "─│") == ". .\n\nNo compromises.\n" }

test "the map is followed by its key and the details" {
  expect map_of("┌━━ ╳\n│ 猫", "─│X?") == """
    !ww ?
    ! x\u{20}

    Key:
    !  2 cells  a line that joined here is broken
    ?  1 cell   its name wasn't understood, so its lines may not join
    x  1 cell   nothing in the set is like it
    w  2 cells  a line changed weight

    Broken joins:
    row 1, column 1 to row 2, column 1

    Names not understood:
    ╳  1 cell  U+2573 BOX DRAWINGS LIGHT DIAGONAL CROSS

    Substitutes:
    ┌   ->  ─  1 cell   U+250C BOX DRAWINGS LIGHT DOWN AND RIGHT
    ━   ->  ─  2 cells  U+2501 BOX DRAWINGS HEAVY HORIZONTAL
    ╳   ->  X  1 cell   U+2573 BOX DRAWINGS LIGHT DIAGONAL CROSS
    猫  ->  ?  1 cell   U+732B CJK UNIFIED IDEOGRAPH-732B

    """
}

test "a lookalike that couldn't be used isn't shown as one" {
  expect map_of("☝\u{200b}🏽", "☝🏽?").lines()[0] == "x. "
}

test "a name that isn't understood is listed even when nothing changed" {
  expect map_of("╳", "╳")
    .ends_with("not understood:\n╳  1 cell  U+2573 BOX DRAWINGS LIGHT DIAGONAL CROSS\n")
}

test "what's dropped from the start of a row is listed" {
  expect map_of("\u{feff}a\n\u{200b}\u{6dd}1", "a1\u{200b}") == """
    .
    .

    Key:
    .  2 cells  unchanged

    Dropped before the first column:
    row 1  U+FEFF ZERO WIDTH NO-BREAK SPACE
    row 2  U+06DD ARABIC END OF AYAH

    """
}

test "the map owns up to every character that's lost" (art: List<Oddity>, set: List<Oddity>) {
  (text, listed) = (samples.write(art), samples.write(set))
  (output, map) = (samples.fitted(text, only(listed)), map_of(text, listed))
  expect map.contains("No compromises") == (output == text and not text.contains("╳"))
  for char in text.chars {
    expect (output + map).contains("{char}") or map.contains(glossary.code_point(char))
  }
}

test "the last list has each change of color once, and counts each character once" {
  art = "\u{feff}^[38;5;51m ^[38;2;255;128;0;101m猫★^[91ma\n^[0;38;2;255;128;0ma"
  expect map_of(art, "a猫*") == """
     c ~c
    c

    Key:
    ~  1 cell   replaced by a lookalike
    c  3 cells  a color changed

    Substitutes:
    ★  ->  *  1 cell  U+2605 BLACK STAR

    Dropped before the first column:
    row 1  U+FEFF ZERO WIDTH NO-BREAK SPACE

    Colors:
    #ff8000  ->  #aa5500  3 cells
    #ff5555  ->  #aa0000  3 cells

    """
}
