# boxfit
Fits Unicode text art into an old character set. It chooses the substitutes together, so that the
lines of each frame still join, and writes a map of what it had to change.

Build it with `stet build`, which needs Python 3.11 or later and a C compiler. That writes tmp/main,
and the folder tmp/main.foreign, which has to stay beside it.

    tmp/main examples/release.txt                     # cp437, with the map on standard error
    tmp/main examples/release.txt --to cp850          # any single-byte code page that Python knows
    tmp/main examples/release.txt --raw --out tmp/release.nfo --map tmp/release.map
    tmp/main examples/release.txt --chars examples/teletype.txt   # just the characters in a file

The output is UTF-8 unless `--raw` asks for the code page's own bytes. The exit code is 0 if the art
was written, even with breaks, 1 if it or the map couldn't be written, and 2 for bad input or options.

    original                  cp437                     its map
    ┏━━━━━━━━━━━━━━━━━━━━━━┓  ╒══════════════════════╕  wwwwwwwwwwwwwwwwwwwwwwww
    ┃ ⠁⠿⣿ NÉON DRIFT ★ ⣿⠿⠁ ┃  │ ░▓█ NÉON DRIFT * █▓░ │  w ~~~ .... ..... ~ ~~~ w
    ┡━━━━━━━┯━━━━━━━━━━━━━━┩  ╞═══════╤══════════════╡  wwwwwwwwwwwwwwwwwwwwwwww
    │ code  │ Bjørn ╳ Zoë  │  │ code  │ Bjorn X Zoë  │  . ....  . ..~.. ? ...  .
    ├┄┄┄┄┄┄┄┼┄┄┄┄┄┄┄┄┄┄┄┄┄┄┤  ├───────┼──────────────┤  .sssssss.ssssssssssssss.
    │ music │ “猫”         │  │ music │ "? "         │  . ..... . ~x ~         .
    ╰───────┴──────────────╯  └───────┴──────────────┘  s......................s

| Mark | Meaning |
|-|-|
| `!` | A line that joined here is broken. Both sides are marked. |
| `?` | The box-drawing name wasn't understood, as with diagonals, so its lines may not join. |
| `x` | Nothing in the set is like it. |
| `a` | An arm was added or lost. |
| `w` | A line changed weight. |
| `s` | The same lines are in another style, such as a square corner for a round one. |
| `~` | It was replaced by a lookalike. |
| `.` | It's unchanged. |

Below the map are lists of the broken joins, the names that weren't understood, and the substitutes.

## How it works
Python supplies the characters' names and the code pages, from a sandbox (src/python.py).
src/shape.stet reads arms and weights from the names, and src/figure.stet finds what's connected.
src/drawing.stet drafts each figure and improves it a stroke at a time. It avoids breaks first, then
added or lost arms, and then changes of weight and style. That's a local search, so with an unusual
set it can miss the best drawing. src/marks.stet then compares the result with the original.

## What's proved
These are proved of the grid of cells, for every picture and set, whenever the program gives an answer:
- The fitted grid has the same rows, the same number of cells in each, and the same line endings.
- Its cells hold only the target's characters.
- A grid that already fits comes back unchanged.
- Where two arms met, either both are still there, matching in weight if they did before, or the
  cell is marked as broken. Finding a cell's neighbors and their arms is only tested.

## What's only tested
- Reading text into the grid, with its wide characters, accents and tabs, that each substitute is one
  column wide, and writing out the art and the map.
- Reading arms from names, flagging the names that aren't understood, and Python's answers.
- That nothing else is marked as broken, and the map's other marks.
- The search's choices, including that no line breaks in cp437, cp850, cp864, KOI8-U or ASCII.
- That a file named as an input is never overwritten.
