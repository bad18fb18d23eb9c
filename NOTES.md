# Notes

## Open questions
- **Which old screen?** SPEC.md names no character set. The default is the IBM PC's code page 437,
  and the user can name another code page or list the characters in a file.
- **Does a single line that meets a double one still join?** Taken as no, unless the artist drew
  that very meeting. Two arms join afterwards if they have the same weight, or both are as drawn.
- **Does art with ANSI color codes have to be read?** Taken as no. Control characters other than tabs
  and line endings are refused, since there's no telling which column comes after one.

## Rules that must always hold
1. My picture keeps exactly its rows and columns.
2. It comes out in characters that my screen has, and no others.
3. Lines that joined still join, or the map marks the break on both sides.
4. If my art already fits, I get it back unchanged.
5. If a box-drawing character's name can't be understood, I'm told, and its arms aren't guessed.
6. The files that I name as inputs are never overwritten.
