# boxfit
Fits Unicode text art into an old character set. It chooses the substitutes together, so that the
lines of each frame still join, and writes a map of what it had to change.

Build it with `stet build`, which needs Python 3.11 or later and a C compiler. That writes tmp/main,
and the folder tmp/main.foreign, which has to stay beside it.

    tmp/main examples/release.txt                     # cp437, with the map on standard error
    tmp/main examples/release.txt --to cp850          # any single-byte code page that Python knows
    tmp/main examples/release.txt --raw --out tmp/release.nfo --map tmp/release.map
    tmp/main examples/release.txt --chars examples/teletype.txt   # just the characters in a file

The output is UTF-8 unless `--raw` asks for the code page's own bytes. The exit code is 0 if the art
was written, even with breaks, 1 if it or the map couldn't be written, and 2 for bad input or options.
If the art's reader stops early, as `| head` may, the run ends there with 141 and no map.

    original                  cp437                     its map
    ┏━━━━━━━━━━━━━━━━━━━━━━┓  ╒══════════════════════╕  wwwwwwwwwwwwwwwwwwwwwwww
    ┃ ⠁⠿⣿ NÉON DRIFT ★ ⣿⠿⠁ ┃  │ ░▓█ NÉON DRIFT * █▓░ │  w ~~~ .... ..... ~ ~~~ w
    ┡━━━━━━━┯━━━━━━━━━━━━━━┩  ╞═══════╤══════════════╡  wwwwwwwwwwwwwwwwwwwwwwww
    │ code  │ Bjørn ╳ Zoë  │  │ code  │ Bjorn X Zoë  │  . ....  . ..~.. ? ...  .
    ├┄┄┄┄┄┄┄┼┄┄┄┄┄┄┄┄┄┄┄┄┄┄┤  ├───────┼──────────────┤  .sssssss.ssssssssssssss.
    │ music │ “猫”         │  │ music │ "? "         │  . ..... . ~x ~         .
    ╰───────┴──────────────╯  └───────┴──────────────┘  s......................s

| Mark | Meaning |
|-|-|
| `!` | A line that joined here is broken. Both sides are marked. |
| `?` | The box-drawing name wasn't understood, as with diagonals, so its lines may not join. |
| `x` | Nothing in the set is like it. |
| `a` | An arm was added or lost. |
| `w` | A line changed weight. |
| `s` | The same lines are in another style, such as a square corner for a round one. |
| `~` | It was replaced by a lookalike. |
| `.` | It's unchanged. |

Below the map are lists of the broken joins, the names that weren't understood, the substitutes, and
anything with no width, such as a byte-order mark, that was dropped from the start of a row.

## How it works
Python supplies the characters' names and the code pages, from a sandbox (src/python.py).
src/shape.stet reads arms and weights from the names, and src/figure.stet finds what's connected.
src/drawing.stet drafts each figure and improves it a stroke at a time. It avoids breaks first, then
added or lost arms, and then changes of weight and style. That's a local search, so with an unusual
set it can miss the best drawing. On a figure of thousands of junctions it can also run out of steps,
and keeps the best drawing so far. src/marks.stet then compares the result with the original.

## What's proved
These hold for every picture and set, whenever the program gives an answer. That it gives one, and
refuses only bad input, is tested.

| Proved | Where the proof stops, and tests take over |
|-|-|
| Reading the art into a grid of cells, and writing the grid as text, loses, adds and moves no character. | How many columns a wide character, an accent or a tab gets. |
| The fitted grid has the same rows, cells and line endings. Each character keeps its width, or gets a substitute that's one column wide, with spaces in its other columns. | That a changed character doesn't run into its neighbor to make one emoji. Widths are those of Stet's unicode library. |
| The fitted text has only the set's characters and line endings. Encoding it for `--raw` gives each character a byte that stands for it in Python's table. | Python's tables, and reading a `--chars` file. |
| Text that already fits comes back byte for byte. When something else doesn't fit, a character that isn't a line is still kept if the set has it and any accents or invisible characters after it. So is a connected figure that's all in the set. | That a character is kept when only an invisible one after it has to go, and which substitute the rest gets. |
| Where two arms met and no longer do, both cells are marked `!`, and no other cell is. Arms of different weights only meet if they were drawn so, or if one is a `+`. | Reading each character's arms from its name. |
| Each name from Python that begins with BOX DRAWINGS is either read as lines or flagged. A cell is marked `?` exactly when it begins with a flagged character, and such a character counts as having no arms. | Which names are understood, that Python is asked about every character, and that a box-drawing character always begins its cell. |
| A character that changed is never marked as unchanged or blank. One that didn't always is, unless it has a `!` or a `?`. | The choice among `x`, `a`, `w`, `s` and `~`. Listing what's dropped from the start of a row, which has no cell to mark. |
| Improving a figure ends, after a number of steps that grows no faster than the figure. | The time that a step takes, and the time of everything else. |
| Neither the art nor the map is written until the system has said that it isn't going to a regular file that's an input. | That the system sees through links and redirections, and that the map doesn't overwrite the fitted art. Nothing guards against files being moved during a run. |

## What's only tested
Besides the right-hand column above:
- That the command hands each step's result to the next, and writing the marks out as the map, with
  its lists. test/tangle.py checks the built program's files, on a large random picture.
- That time grows in proportion to the art, for long borders and long rows.
- The arms of all 125 readable characters in the Box Drawing block, against test/arms.txt, which was
  written by eye.
- The search's choices. No test breaks a line in cp437, cp850, cp864, KOI8-U or ASCII, or in a set
  with `┼`, `╋`, `╬` or `+`.
- How near the search comes to the best drawing, which src/best_drawing.tests finds by brute force for
  figures of six cells. It finds the best for all 100 that are tried in cp437, cp850 and ASCII. With
  random sets of seven characters, it misses 35 of 400, and 9 of those have a break that could have
  been avoided.
