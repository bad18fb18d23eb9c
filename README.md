# boxfit
Fits Unicode text art into an old character set. It chooses the substitutes together, so that the
lines of each frame still join, fits any colors to the old screen's sixteen, and writes a map of what it
had to change.

Build it with `stet build`, which needs Python 3.11 or later and a C compiler. That writes tmp/main,
and the folder tmp/main.foreign, which has to stay beside it.

    tmp/main examples/release.txt                     # cp437, with the map on standard error
    tmp/main examples/release.txt --to cp850          # any single-byte code page that Python knows
    tmp/main examples/release.txt --to pc             # cp437 with a PC's smileys, hearts and arrows
    tmp/main examples/release.txt --raw --out tmp/release.nfo --map tmp/release.map
    tmp/main examples/release.txt --chars examples/teletype.txt   # just the characters in a file

The output is UTF-8 unless `--raw` asks for the code page's own bytes. The exit code is 0 if the art
was written, even with breaks, 1 if it or the map couldn't be written, and 2 for bad input or options.
If the art's reader stops early, as `| head` may, the run ends there with 141 and no map.

If standard error leads to the art or the `--chars` file, an error's message is left out, and its exit
code stays the same. But if the options can't be read, as when one is misspelled, the inputs aren't known.
That message is written wherever standard error leads, and `--help` wherever standard output does.

    original                  cp437                     its map
    ┏━━━━━━━━━━━━━━━━━━━━━━┓  ╒══════════════════════╕  wwwwwwwwwwwwwwwwwwwwwwww
    ┃ ⠁⠿⣿ NÉON DRIFT ★ ⣿⠿⠁ ┃  │ ░▓█ NÉON DRIFT * █▓░ │  w ~~~ .... ..... ~ ~~~ w
    ┡━━━━━━━┯━━━━━━━━━━━━━━┩  ╞═══════╤══════════════╡  wwwwwwwwwwwwwwwwwwwwwwww
    │ code  │ Bjørn ╳ Zoë  │  │ code  │ Bjorn X Zoë  │  . ....  . ..~.. ? ...  .
    ├┄┄┄┄┄┄┄┼┄┄┄┄┄┄┄┄┄┄┄┄┄┄┤  ├───────┼──────────────┤  .sssssss.ssssssssssssss.
    │ music │ “猫”         │  │ music │ "? "         │  . ..... . ~x ~         .
    ╰───────┴──────────────╯  └───────┴──────────────┘  s......................s

| Mark | Meaning |
|-|-|
| `!` | A line that joined here is broken. Both sides are marked. |
| `?` | The box-drawing name wasn't understood, as with diagonals, so its lines may not join. |
| `x` | Nothing in the set is like it. |
| `a` | An arm was added or lost. |
| `w` | A line changed weight. |
| `s` | The same lines are in another style, such as a square corner for a round one. |
| `~` | It was replaced by a lookalike. |
| `c` | A color changed, and nothing else. A space's or a tab's foreground doesn't count. |
| `.` | It's unchanged. |

Whatever shows in columns of its own is a character, with its own substitute and colors, and a mark in its
first column. So `(ﾟoﾟ)` gives `(?o?)` and `.x.x.`. An accent belongs to its letter, and an emoji that shows
as one picture, such as 👍🏽 or a flag, is one character. So is a malformed emoji that would take more
columns if it were split.

A negated sign has no substitute, so it's marked `x` unless the set has all of it. That means a sign such as
≠, or a mathematical one (Unicode's category Sm) that carries U+0337, U+0338, U+20D2 or U+20E5. The rule goes
no further: slashed letters, digits and punctuation, and text struck out by U+0336 or another mark,
come out plain.

Below the map are lists of the broken joins, the names that weren't understood, the substitutes,
anything with no width, such as a byte-order mark, that was dropped from the start of a row, and the
colors that changed, as in `#ff8000  ->  #aa5500  3 cells`.

**A bar of heavy and light lines, such as `━━━───`, comes out in one weight in cp437,** so a progress bar
looks full or empty. cp437 has no heavy lines, and a double line only joins a single one where you drew
that meeting yourself. Draw the bar as `═══───`, and it's kept.

## The PC's symbols
`--to pc`, in upper or lower case, is cp437 with the 32 symbols that a real PC shows for its control codes.

| Bytes | Symbols |
|-|-|
| 1–15 | ☺ ☻ ♥ ♦ ♣ ♠ • ◘ ○ ◙ ♂ ♀ ♪ ♫ ☼ |
| 16–31 | ► ◄ ↕ ‼ ¶ § ▬ ↨ ↑ ↓ → ← ∟ ↔ ▲ ▼ |
| 127 | ⌂ |

They're kept like any other text, and serve as lookalikes, as ► does for ▶. None of them is a line. The
art is still UTF-8, so a control character in it is still refused.

`--raw` writes each as its byte, except ○ ◙ ♪ ←. Their bytes are the tab, LF, CR and ESC, which would
spoil the picture, so with `--raw` they become ° ? ? ◄ and are marked on the map. • ◘ → are written as
7, 8 and 26, which DOS's `TYPE` takes for a beep, a backspace and the end of the file.

## Color
The art may have ANSI color codes, such as `ESC[1;36m`, with these numbers. Any other number or escape
is refused, with its row and column.

| Numbers | Meaning |
|-|-|
| 0 | Plain: gray on black, with everything off. |
| 30–37, 90–97, 39, `38;5;N`, `38;2;R;G;B` | The foreground. |
| 40–47, 100–107, 49, `48;5;N`, `48;2;R;G;B` | The background. |
| 1, 5, 7 | Brighten a foreground that's plain or set by 30–37 or 39, blink, and swap the two colors. |
| 22, 25, 27 | Turn those off. |

The old screen knows only 0, 1, 5, 30–37 and 40–47. If the art uses no others, its codes stay as they
were written. Otherwise they're all rewritten, and each row starts and ends plain. A background becomes
the nearest of the sixteen colors, and loses its brightness. A foreground that matched it still does,
and any other becomes the nearest of the remaining fifteen, so nothing vanishes.

`--ice` is for screens where 5 brightens the background and doesn't blink. It applies to reading and to
writing, so backgrounds keep their brightness. `--no-color` gives the art and map of the uncolored art.

## How it works
Python supplies the characters' names and the code pages, from a sandbox (src/python.py).
src/character.stet finds where each character begins, and src/picture.stet lays them out in columns.
src/shape.stet reads arms and weights from the names, and src/figure.stet finds what's connected.
src/drawing.stet drafts each figure and improves it a stroke at a time. It avoids breaks first, then
added or lost arms, and then changes of weight and style. That's a local search, so with an unusual
set it can miss the best drawing. On a figure of thousands of junctions it can also run out of steps,
and keeps the best drawing so far. Either way, it then puts back every line that the set has, unless a
join needs the change. src/marks.stet compares the result with the original.

src/colored.stet takes the color codes out before any of that, so the drawing never sees them.
src/coloring.stet works out each cell's colors, and chooses the codes that go back in.

## What's proved
These hold for every picture and set, whenever the program gives an answer. Several of them share three
gaps, where there are only tests:
- **What's refused.** That good art gets an answer is tested, and so is refusing control characters and
  unknown codes. A code page includes its control characters, so the rules below wouldn't keep those out.
- **What counts as one character.** The rules are about the characters that the program finds. That each
  thing with columns of its own is found as one, and that an emoji stays whole, is tested.
- **Which colors the codes stand for.** The rules on color are about the colors that the program reads
  and chooses. That it reads them rightly, and writes codes that show the chosen ones, is tested.

| Proved | Where the proof stops, and tests take over |
|-|-|
| Reading the art into a grid of cells and a list of color codes, and writing those as text, loses, adds and moves no character. | How many columns a wide character, an accent or a tab gets, and what counts as a code. |
| The fitted grid has the same rows, cells and line endings. Each character keeps its width, or gets a substitute that's one column wide, with spaces in its other columns. | That a changed character doesn't run into its neighbor to make one emoji. Widths are those of Stet's unicode library. |
| Before its color codes go in, the fitted text has only the set's characters and line endings. Encoding it for `--raw` gives each character a byte that stands for it in Python's table, unless it's one of the PC's symbols. | Python's tables, and reading a `--chars` file. |
| Adding the PC's symbols to a code page gives 28 of them the very bytes listed above, and changes nothing else. None is given the byte of a tab, LF, CR or ESC. | That `pc` and no other target adds them, and that without `--raw` it keeps all 32. |
| Art whose characters and color codes already fit comes back byte for byte, unless you ask for `--raw` or `--no-color`. In any other art, a character that isn't a line is kept if the set has all of it, including any accents or invisible characters after it. So is a connected figure that's all in the set. | That a character is kept when only an invisible one after it has to go, and which substitute the rest gets. |
| Where two arms met and no longer do, both cells are marked `!`, and no other cell is. Arms of different weights only meet if they were drawn so, or if one is a `+`. | Reading each character's arms from its name, and avoiding breaks in the first place. |
| Each name from Python that begins with BOX DRAWINGS is either read as lines or flagged. A cell is marked `?` exactly when it begins with a flagged character, and such a character counts as having no arms. | Which names are understood, that Python is asked about every character, and that a box-drawing character always begins its cell. |
| A character that changed, or whose color did, is always marked as a compromise. If only its color changed, it's marked `c`, and if nothing did, `.` or a blank. A `!` or a `?` takes the place of those. | Which characters are spaces, whose foreground doesn't count. The choice among `x`, `a`, `w`, `s` and `~`. Listing what's dropped from the start of a row, which has no cell to mark. |
| Adding color to the fitted picture only puts codes among its characters, and each code has only numbers that the screen knows. | Where the codes go, and turning a code's digits into numbers and back. |
| A character whose two colors differed is given two that differ, and one whose colors matched, two that match. Both are chosen as "Color" says above, and the lower number wins a tie. | The values of the screen's and xterm's colors. |
| The lines that are picked to be put back as drawn lose no join with the lines that stay changed. They include every group of the set's lines that could go back in that way. | Finding a figure's joins, and which of its characters the set has. That the picked lines are then written as drawn, and that none could be put back after that. |
| The search for a better drawing always stops, within a limit of steps that grows no faster than the figure. | The time that a step takes, and the time of everything else. |
| Before the art, the map or, once the options have been read, an error message is written, the program checks with the system that it isn't going to one of the input files. | That the system sees through links and redirections, and that the map doesn't overwrite the fitted art. Nothing protects a file that's read through a pipe or moved during a run. An input that can't be looked up is taken not to be standard error. If the program itself crashed, that report wouldn't be checked. |

## What's only tested
Besides the right-hand column above:
- That the command hands each step's result to the next, and writing the marks out as the map, with
  its lists. test/tangle.py checks the built program's files, on a large random tangle and on frames.
- That each kind of error leaves the inputs' bytes alone (test/messages.py), and that streams which share
  a file give it the art and then the map (test/streams.py).
- That no negated sign comes out plain, for every mathematical sign with each of the four strokes.
- That time grows in proportion to the art, for long borders, long rows and many color codes.
- `--no-color`, and the color rules as a whole. test/colors.py compares the art and the map with a plain
  model, on random colored art, with and without `--ice`.
- `pc` as a whole. test/pc.py reads a raw file of random colored art as the screen would, and compares
  the art and the map with those for a `--chars` list of the same characters.
- The arms of all 125 readable characters in the Box Drawing block, against test/arms.txt, which was
  written by eye.
- The search's choices. No test breaks a line in cp437, cp850, cp864, KOI8-U or ASCII, or in a set
  with `┼`, `╋`, `╬` or `+`.
- How near the search comes to the best drawing, which src/best_drawing.tests finds by brute force for
  figures of six cells. It finds the best for all 100 that are tried in cp437, cp850 and ASCII. With
  random sets of seven characters, it misses 35 of 400, and 9 of those have a break that could have
  been avoided.
