# Notes

## Open questions
- **Which old screen?** SPEC.md names no character set. The default is the IBM PC's code page 437,
  and the user can name another code page or list the characters in a file.
- **Does a single line that meets a double one still join?** Taken as no, unless the artist drew
  that very meeting. Two arms join afterwards if they have the same weight, or both are as drawn.
- **Does art with ANSI color codes have to be read?** Taken as no. Control characters other than tabs
  and line endings are refused, since there's no telling which column comes after one. That includes
  a DOS end-of-file mark, and holds even if the rest of the art already fits.
- **Does the old screen have tab stops, and put accents on their letters?** Taken as yes, so a tab or a
  separate accent that's in the code page is kept. On a screen that gives each byte a column, the rest
  of the row would move. The alternative is to replace them, even in art that already fits.
- **Must every break that can be avoided be avoided?** Taken as no, as long as it's marked. With a
  `--chars` set that lacks many junctions, the search sometimes misses a drawing with fewer breaks.
  An exact search could take very long on a dense figure.
- **May lines that were apart come to touch?** Taken as yes: `╴╶` becomes `──` in cp437, marked as added
  arms. The alternative is a space or a `?` for a half line.
- **Should a character with no name be flagged?** Taken as no. Box-drawing characters that are newer
  than Python's unicodedata, such as U+1CC1B in Python 3.11, are treated as text, so they're marked `x`
  and not `?` or `!`. Flagging them would flag every new emoji and private-use character too.

## Rules that must always hold
1. My picture keeps exactly its rows and columns.
2. It comes out in characters that my screen has, and no others.
3. Lines that joined still join, or the map marks the break on both sides.
4. If my art already fits, I get it back unchanged.
5. If a box-drawing character's name can't be understood, I'm told, and its arms aren't guessed.
6. My input files are never overwritten, whether I name them or redirect them.

## Other rules
- A column is a terminal's: a wide character takes two, an accent none, and tabs stop every eight.
- A prefix, such as the Arabic number sign, isn't part of a box-drawing character that follows it.
- A wide character or a tab that the set lacks becomes one substitute, padded with spaces.
- Invisible characters that the set lacks are dropped. One at the start of a row, such as a byte-order
  mark, has no column, so it has no mark, and is only listed below the map.
- A character is replaced whole if the set lacks one of its accents, or if dropping an invisible
  character, such as the joiner in an emoji, would change the row's width.
- Line endings, LF or CR LF, are kept as they are, and don't have to be in the set.
- The set has to include a space. What has no substitute becomes `?`, or a space if there's no `?`.
- A lookalike isn't used where it would run into its neighbor, as ☝ would into a skin tone.
- A negated sign, such as ≠, has no substitute.
- A code page is as Python has it, so cp437 has no ☺ or ► among its control codes. List them in a
  `--chars` file if the screen shows them.
- Two box-drawing characters joined if they had arms that faced each other, of any weights.
- `-`, `=`, `|` and `+` are text in the original, and lines only as substitutes. `+` joins any weight.
- Heavy lines become double where they can, so that they still stand out.
- A character that's in the set may still change, to stay joined to one that isn't. Anything else
  that's in the set, whether text or a whole figure, is left alone.
- A name that isn't understood is flagged even when its character is kept.
- The art and the map may share a file only as standard streams, as with `> file 2>&1`. Otherwise the
  run is refused. If the file didn't exist, that's only found out once it has been given the art.
