# Notes

## Rules that must always hold
1. My picture keeps exactly its rows and columns.
2. It comes out in characters that my screen has and color codes that it knows, and no others.
3. Lines that joined still join, or the map marks the break on both sides.
4. If my art's characters and codes already fit, I get it back byte for byte, unless I ask for no color.
5. If a box-drawing character's name can't be understood, I'm told, and its arms aren't guessed.
6. Once my options have been read, nothing is written into my input files, not even an error message,
   whether I name them or redirect them.
7. Color never changes the drawing: with the codes taken out, I get exactly what my uncolored art gives,
   with the same breaks marked.
8. Nothing vanishes: a character whose two colors differed still has two that differ.
9. When one of the PC's 32 symbols is written with `--to pc --raw`, it gets the very byte that the PC has
   for it. In another code page, such as cp850, ¶ and § get that page's bytes.
10. Line characters that the set has are never changed if they could be put back as drawn, singly or
    together, without breaking a join.
11. A character that shows in its own columns is kept, or is marked in its own first column.

## Other rules
- The default set is the IBM PC's code page 437. The user can name another, or list the characters.
- Two arms join afterwards if they have the same weight, or both are as drawn. So a single line that
  meets a double one only joins it if the artist drew that very meeting.
- The screen has tab stops and puts accents on their letters, so a tab or a separate accent that's in
  the set is kept.
- A break that could have been avoided is allowed, as long as it's marked.
- Lines that were apart may come to touch: `╴╶` becomes `──` in cp437, marked as added arms.
- A character with no name isn't flagged. Box-drawing characters that are newer than Python's
  unicodedata are treated as text, so they're marked `x` and not `?` or `!`.
- Control characters other than tabs, line endings and color codes are refused, even a DOS end-of-file
  mark, and even if the rest of the art already fits.
- A column is a terminal's: a wide character takes two, an accent none, and tabs stop every eight.
- What takes columns is a character of its own, even if Unicode joins it to a neighbor, as it does `ﾟ`, a
  lone skin tone or a vowel sign that has a width. An emoji that shows as one picture is one character.
- Where splitting a malformed emoji would add columns, as with 👩, `ﾟ`, a joiner and 💻, rule 1 outranks
  rule 11, and it's one character.
- A prefix, such as the Arabic number sign, isn't part of the character that follows it.
- A wide character or a tab that the set lacks becomes one substitute, padded with spaces.
- Invisible characters that the set lacks are dropped. One at the start of a row, such as a byte-order
  mark, has no column, so it has no mark, and is only listed below the map.
- A character is replaced whole if the set lacks one of its accents, or if dropping an invisible
  character, such as the joiner in an emoji, would change the row's width.
- Line endings, LF or CR LF, are kept as they are, and don't have to be in the set.
- The set has to include a space. What has no substitute becomes `?`, or a space if there's no `?`.
- `=` with U+0338 gives `?` even in a set that has `≠`, such as mac-roman.
- A lookalike isn't used where it would run into its neighbor, as ☝ would into a skin tone.
- In a row that may keep a joiner after `ﾟ` or the like, a changed character never becomes one that the
  joiner could draw into an emoji.
- A code page is as Python has it, so cp437 has no ☺ or ► among its control codes. The target `pc`, in
  any mix of cases, is cp437 with those 32 symbols. They're text, and never lines.
- With `--to pc --raw`, ○ ◙ ♪ ← get a substitute and a mark. Their bytes are the tab, LF, CR and ESC,
  which would move columns, add rows or begin a code.
- The screen shows every other byte, so `--raw` writes • ◘ → as 7, 8 and 26.
- Every target has the same table of lookalikes, so in `pc` ▶ becomes ► and ● becomes •, but ◆ is still `*`.
- A control character in the art is refused with `pc` too, and isn't read as a symbol.
- Two box-drawing characters joined if they had arms that faced each other, of any weights.
- `-`, `=`, `|` and `+` are text in the original, and lines only as substitutes. `+` joins any weight.
- Heavy lines become double where they can, so that they still stand out.
- A character that's in the set may still change, to stay joined to one that isn't. Anything else
  that's in the set, whether text or a whole figure, is left alone.
- A name that isn't understood is flagged even when its character is kept.
- The art and the map may share a file only as standard streams, as with `> o 2>&1` or `> o 2> o`, and
  then the map or an error message follows the art. Otherwise the run is refused. If the file didn't
  exist, that's only found out once it has been given the art.
- A bad code's place is that of its ESC. Only the first bad code or control character is reported.
- A code may stand between a CR and its LF, which are still one line ending.
- Two colors are the same if their red, green and blue are, however the codes named them.
- When codes stay as written, one inside a character that's replaced goes after the substitute and its
  padding. If the character only loses invisible parts, the code stays among the rest, after the first.
- Invisible characters at the start of a row have no colors, so a rewritten code goes after them.
- `--raw` writes codes in the code page's own bytes, as it does line endings. In EBCDIC they aren't ASCII.
- The spaces, whose foreground doesn't count on the map, are U+0020 and the tab in the original, unless
  they carry an accent. So the foreground of a no-break space or a blank Braille pattern counts.
- A wide character or a tab gets its `c` in its first column, and counts as one cell under "Colors".
- A change is a pair of colors, whether of a foreground or a background. A character with the same
  change in both counts once.
