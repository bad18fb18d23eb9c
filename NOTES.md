# Notes

## Rules that must always hold
1. My picture keeps exactly its rows and columns.
2. It comes out in characters that my screen has and color codes that it knows, and no others.
3. Lines that joined still join, or the map marks the break on both sides.
4. If my art's characters and codes already fit, I get it back byte for byte, unless I ask for no color.
5. If a box-drawing character's name can't be understood, I'm told, and its arms aren't guessed.
6. Once my options have been read, nothing is written into my input files, not even an error message,
   whether I name them or redirect them.
7. Color never changes the drawing: with the codes taken out, I get exactly what my uncolored art gives,
   with the same breaks marked.
8. Nothing vanishes: a character whose two colors differed still has two that differ.
9. When one of the PC's 32 symbols is written with `--to pc --raw`, it gets the very byte that the PC has
   for it. In another code page, such as cp850, ¶ and § get that page's bytes.
10. Line characters that the set has are never changed if they could be put back as drawn, singly or
    together, without breaking a join.
11. A character that shows in its own columns is kept, or is marked in its own first column. Where that would
    split a malformed emoji and add columns, as with 👩, `ﾟ`, a joiner and 💻, rule 1 comes first.

## Other rules
README.md gives the rest.

### Lines
- Two box-drawing characters joined in the original if they had arms that faced each other, of any weights.
  `-`, `=`, `|` and `+` are text there, and lines only as substitutes.
- Heavy lines become double where they can, so that they still stand out.
- Lines that were apart may come to touch: `╴╶` becomes `──` in cp437, marked as added arms.
- A character with no name isn't flagged. Box-drawing characters that are newer than Python's
  unicodedata are treated as text, so they're marked `x` and not `?` or `!`.

### Characters
- A column is a terminal's: a wide character takes two, an accent none, and tabs stop every eight. The
  screen is taken to do the same, so a tab or a separate accent that's in the set is kept.
- A prefix, such as the Arabic number sign, isn't part of the character that follows it.
- Line endings, LF or CR LF, don't have to be in the set.
- What has no substitute becomes `?`, or a space if the set has no `?`.
- Invisible characters that the set lacks are dropped. A character is replaced whole if that would change
  the row's width, as dropping the joiner in an emoji would, or if the set lacks one of its accents.
- A changed character never runs into another to make one emoji. So a lookalike isn't used where it would
  join its neighbor, as ☝ would a skin tone. In a row that may keep a joiner after `ﾟ` or the like, a
  changed character never becomes one that the joiner could reach.
- Every target has the same table of lookalikes, so in `pc` ● becomes •, but ◆ is still `*`.
- `=` with U+0338 gives `?` even in a set that has `≠`, such as mac-roman.

### Color
- Two colors are the same if their red, green and blue are, however the codes named them.
- A code may stand between a CR and its LF, which are still one line ending.
- When codes stay as written, one inside a character that's replaced goes after the substitute and its
  padding. If the character only loses invisible parts, the code stays among the rest, after the first.
- Invisible characters at the start of a row have no colors, so a rewritten code goes after them.
- `--raw` writes codes in the code page's own bytes, as it does line endings. In EBCDIC they aren't ASCII.
- The spaces, whose foreground doesn't count on the map, are U+0020 and the tab in the original, unless
  they carry an accent. So the foreground of a no-break space or a blank Braille pattern counts.
- Under "Colors", a change is a pair of colors, whether of a foreground or a background. A character counts
  as one cell for each of its changes, even if it's wide or a tab, or has the same change in both.

### What's refused
- Control characters other than tabs, line endings and color codes are refused, even a DOS end-of-file
  mark, and even if the rest of the art already fits. Only the first bad code or control character is
  reported, and a bad code's place is that of its ESC.
- The art and the map may share a file only as standard streams, as with `> o 2>&1` or `> o 2> o`, and
  then the map or an error message follows the art. Otherwise the run is refused. If the file didn't
  exist, that's only found out once it has been given the art.
