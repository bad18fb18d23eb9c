# boxfit
boxfit takes text art that was drawn in modern Unicode, such as a demo group's release notes, and redraws
it for an old text screen with far fewer characters. The picture keeps its rows and columns. Substitutes
are chosen together, so that the lines of each frame still join, and any colors are fitted to the old
screen's sixteen. A map shows you everything that had to change.

## A first run
Build the program with `stet build`, which needs Python 3.11 or later and a C compiler. That writes
tmp/main, and the folder tmp/main.foreign, which has to stay beside it.

This example fits a small picture to the default set, which is the IBM PC's code page 437.

    $ cat examples/release.txt
    ┏━━━━━━━━━━━━━━━━━━━━━━┓
    ┃ ⠁⠿⣿ NÉON DRIFT ★ ⣿⠿⠁ ┃
    ┡━━━━━━━┯━━━━━━━━━━━━━━┩
    │ code  │ Bjørn ╳ Zoë  │
    ├┄┄┄┄┄┄┄┼┄┄┄┄┄┄┄┄┄┄┄┄┄┄┤
    │ music │ “猫”         │
    ╰───────┴──────────────╯
    $ tmp/main examples/release.txt --map tmp/release.map
    ╒══════════════════════╕
    │ ░▓█ NÉON DRIFT * █▓░ │
    ╞═══════╤══════════════╡
    │ code  │ Bjorn X Zoë  │
    ├───────┼──────────────┤
    │ music │ "? "         │
    └───────┴──────────────┘

## Reading the map
The map begins with a mark for each character, in the same row and column as in the picture.

    $ head -n 7 tmp/release.map
    wwwwwwwwwwwwwwwwwwwwwwww
    w ~~~ .... ..... ~ ~~~ w
    wwwwwwwwwwwwwwwwwwwwwwww
    . ....  . ..~.. ? ...  .
    .sssssss.ssssssssssssss.
    . ..... . ~x ~         .
    s......................s

Here the heavy frame changed weight, the dashes and round corners changed style, and ★ became `*`. Nothing
in the set is like 猫, and the name of ╳ wasn't understood. There's no `!`, so no join was broken.

| Mark | Meaning |
|-|-|
| `!` | A line that joined here is broken. Both sides are marked. |
| `?` | The box-drawing name wasn't understood, as with diagonals, so its lines may not join. It's marked even if the character was kept. |
| `x` | Nothing in the set is like it. |
| `a` | An arm, which is a line from the middle of a character to one of its sides, was added or lost. |
| `w` | A line changed weight. The weights are light, heavy and double. |
| `s` | The same lines are in another style, such as a square corner for a round one. |
| `~` | It was replaced by a lookalike. |
| `c` | A color changed, and nothing else. A space's or a tab's foreground doesn't count. |
| `.` | It's unchanged. An unchanged space or tab is left blank. |

Below the marks come a key, and lists of the broken joins, the names that weren't understood and the
substitutes. Another list has anything with no width, such as a byte-order mark, that was dropped from the
start of a row. The last has the colors that changed, as in `#ff8000  ->  #aa5500  3 cells`.

## Options
The art is read in UTF-8, from the file that you name or else from standard input.

| Option | What it does |
|-|-|
| `--to cp850` | It fits the art to any single-byte code page that Python knows, as Python has it. |
| `--to pc` | It fits the art to cp437 with a PC's smileys, hearts and arrows, which cp437 itself lacks. |
| `--chars FILE` | It fits the art to just the characters in a file, such as examples/teletype.txt. The file has to include a space, and you can't give `--to` or `--raw` with it. |
| `--raw` | It writes the code page's own bytes. Otherwise the output is UTF-8. |
| `--out FILE` | It writes the art to a file. Otherwise the art goes to standard output. |
| `--map FILE` | It writes the map to a file. Otherwise the map goes to standard error. |
| `--ice` | It takes the color code 5 to brighten the background, as "Color" explains below. |
| `--no-color` | It gives the art and the map of the uncolored art. |

So this command makes a file for the old screen itself.

    $ tmp/main examples/release.txt --raw --out tmp/release.nfo --map tmp/release.map

## What to expect
### Lines
**A bar of heavy and light lines, such as `━━━───`, comes out in one weight in cp437,** so a progress bar
looks full or empty. cp437 has no heavy lines, and a double line only joins a single one where you drew
that meeting yourself. Draw the bar as `═══───`, and it's kept.

The program avoids breaks first, then added or lost arms, and then changes of weight and style. It searches
a stroke at a time, so with an unusual set it can miss the best drawing, and even leave a break that could
have been avoided. On a figure of thousands of junctions it can also run out of steps, and then keeps the
best drawing so far. Either way, every break is marked, and every line that the set has is put back as you
drew it, unless a join needs the change.

### Characters
Whatever shows in columns of its own is a character, with its own substitute and colors, and a mark in its
first column. So `(ﾟoﾟ)` gives `(?o?)` and `.x.x.`. A wide character or a tab that the set lacks becomes one
substitute, padded with spaces. An accent belongs to its letter, and an emoji that shows as one picture,
such as 👍🏽 or a flag, is one character. So is a malformed emoji that would take more columns if it were
split.

A negated sign has no substitute, so it's marked `x` unless the set has all of it. That means a sign such as
≠, or a mathematical one (Unicode's category Sm) that carries U+0337, U+0338, U+20D2 or U+20E5. The rule goes
no further: slashed letters, digits and punctuation, and text struck out by U+0336 or another mark,
come out plain. And a ≠ that's in the set stays, marked `~`, if only an accent on it has to go.

### The PC's symbols
`--to pc`, in any mix of upper and lower case, is cp437 with the 32 symbols that a real PC shows for its
control codes.

| Bytes | Symbols |
|-|-|
| 1–15 | ☺ ☻ ♥ ♦ ♣ ♠ • ◘ ○ ◙ ♂ ♀ ♪ ♫ ☼ |
| 16–31 | ► ◄ ↕ ‼ ¶ § ▬ ↨ ↑ ↓ → ← ∟ ↔ ▲ ▼ |
| 127 | ⌂ |

They're kept like any other text, and serve as lookalikes, as ► does for ▶. None of them is a line. The
art is still UTF-8, so a control character in it is still refused.

`--raw` writes each as its byte, except ○ ◙ ♪ ←. Their bytes are the tab, LF, CR and ESC, which would
spoil the picture, so with `--raw` they become ° ? ? ◄ and are marked on the map. • ◘ → are written as
7, 8 and 26, which DOS's `TYPE` takes for a beep, a backspace and the end of the file.

### Color
The art may have ANSI color codes, such as `ESC[1;36m`, with these numbers. Any other number or escape
is refused, with its row and column.

| Numbers | Meaning |
|-|-|
| 0 | This goes back to plain, which is gray on black with everything off. |
| 30–37, 90–97, 39, `38;5;N`, `38;2;R;G;B` | These set the foreground. |
| 40–47, 100–107, 49, `48;5;N`, `48;2;R;G;B` | These set the background. |
| 1, 5, 7 | 1 brightens a foreground that's plain or set by 30–37 or 39, 5 blinks, and 7 swaps the two colors. |
| 22, 25, 27 | These turn off 1, 5 and 7. |

The old screen knows only 0, 1, 5, 30–37 and 40–47. If the art uses no others, its codes stay as they
were written. Otherwise they're all rewritten, and each row starts and ends plain. A background becomes
the nearest of the sixteen colors, and loses its brightness. A foreground that matched it still does,
and any other becomes the nearest of the remaining fifteen, so nothing vanishes.

`--ice` is for screens where 5 brightens the background and doesn't blink. It applies to reading and to
writing, so backgrounds keep their brightness.

### Errors and your files
The exit code is 0 if the art was written, even with breaks, 1 if it or the map couldn't be written, and 2
for bad input or options. If the art's reader stops early, as `| head` may, the run ends there with 141 and
no map.

A run is refused if the art or the map would be written into an input, which is the original art or the
`--chars` file. If standard error leads to an input, an error's message is left out, and its exit code stays
the same. That protection has these limits:
- If the options can't be read, as when one is misspelled, the inputs aren't known. That message is written
  wherever standard error leads, and `--help` wherever standard output does.
- Nothing protects a file that's read through a pipe, or moved during a run.
- An input that can't be looked up is taken not to be standard error.
- If the program itself crashed, its report wouldn't be checked against the inputs.

## What's proved
Stet's prover has checked the statements below for every picture and set, whenever the program gives an
answer. Each says where its proof stops. Several of them also share three gaps, where there are only tests:
- **What's refused is only tested.** Tests show that good art gets an answer, and that control characters and
  unknown codes are refused. A code page includes its control characters, so the proofs wouldn't keep those out.
- **What counts as one character is only tested.** The proofs are about the characters that the program finds.
  Tests show that each thing with columns of its own is found as one, and that an emoji stays whole.
- **Which colors the codes stand for is only tested.** The proofs are about the colors that the program reads
  and chooses. Tests show that it reads them rightly, and writes codes that show the chosen ones.

### The picture
**Reading the art and writing it out again loses, adds and moves no character.** The art is read into a grid
of cells and a list of color codes. It's only tested how many columns a wide character, an accent or a tab
gets, and what counts as a code.

**The fitted grid has the same rows, cells and line endings.** Each character keeps its width, or gets a
substitute that's one column wide, with spaces in its other columns. The widths are those of Stet's unicode
library. It's only tested that a changed character doesn't run into its neighbor to make one emoji.

**The fitted text has only the set's characters and line endings,** before its color codes go in. Encoding it
for `--raw` gives each character a byte that stands for it in Python's table, unless it's one of the PC's
symbols. Python's tables, and the reading of a `--chars` file, are only tested.

**Adding the PC's symbols to a code page gives 28 of them the very bytes listed above,** and changes nothing
else. None is given the byte of a tab, LF, CR or ESC. It's only tested that `pc` and no other target adds
them, and that without `--raw` it keeps all 32.

**Art whose characters and color codes already fit comes back byte for byte,** unless you ask for `--raw` or
`--no-color`. In any other art, a character that isn't a line is kept if the set has all of it, including any
accents or invisible characters after it. So is a connected figure that's all in the set. It's only tested
that a character is kept when just an invisible one after it has to go, and which substitute the rest gets.

### The map
**Where two arms met and no longer do, both cells are marked `!`, and no other cell is.** Arms of different
weights only meet if they were drawn so, or if one is a `+`. Reading each character's arms from its name is
only tested, and so is avoiding breaks in the first place.

**Each name from Python that begins with BOX DRAWINGS is either read as lines or flagged.** A cell is marked
`?` exactly when it begins with a flagged character, and such a character counts as having no arms. It's only
tested which names are understood, that Python is asked about every character, and that a box-drawing
character always begins its cell.

**A character that changed, or whose color did, is always marked as a compromise.** If only its color changed,
it's marked `c`, and if nothing did, `.` or a blank. A `!` or a `?` takes the place of those. It's only tested
which of `x`, `a`, `w`, `s` and `~` is chosen, and which characters are spaces, whose foreground doesn't count.
What's dropped from the start of a row has no cell to mark, and listing it is only tested.

### The colors
**Adding color to the fitted picture only puts codes among its characters,** and each code has only numbers
that the screen knows. It's only tested where the codes go, and how their digits become numbers and back.

**A character whose two colors differed is given two that differ,** and one whose colors matched is given two
that match. Both are chosen as "Color" says above, and the lower number wins a tie. The values of the screen's
and xterm's colors are only tested.

### The search
**The lines that are picked to be put back as drawn lose no join with the lines that stay changed.** They
include every group of the set's lines that could go back in that way. Finding a figure's joins, and which of
its characters the set has, is only tested. It's also only tested that the picked lines are then written as
drawn, and that none could be put back after that.

**The search for a better drawing always stops,** within a limit of steps that grows no faster than the
figure. The time that a step takes, and the time of everything else, is only tested.

### The files
**The program checks with the system that what it writes isn't going to one of the input files.** It does that
before it writes the art, the map or, once the options have been read, an error message. The limits under
"Errors and your files" apply here too. It's only tested that the system sees through links and redirections,
and that the map doesn't overwrite the fitted art.

## What else is only tested
- The command hands each step's result to the next, and writes the marks out as the map, with its lists.
  test/tangle.py checks the built program's files, on a large random tangle and on frames.
- Each kind of error leaves the inputs' bytes alone (test/messages.py), and streams that share a file give it
  the art and then the map (test/streams.py).
- No negated sign comes out plain. That's tried for every mathematical sign with each of the four strokes.
- Time grows in proportion to the art, for long borders, long rows and many color codes.
- `--no-color` and the color rules work as a whole. test/colors.py compares the art and the map with a plain
  model, on random colored art, with and without `--ice`.
- `pc` works as a whole. test/pc.py reads a raw file of random colored art as the screen would, and compares
  the art and the map with those for a `--chars` list of the same characters.
- The arms of all 125 readable characters in the Box Drawing block match test/arms.txt, which was written by
  eye.
- No test breaks a line in cp437, cp850, cp864, KOI8-U or ASCII, or in a set with `┼`, `╋`, `╬` or `+`.
- The search comes near to the best drawing, which src/best_drawing.tests finds by brute force for figures of
  six cells. It finds the best for all 100 that are tried in cp437, cp850 and ASCII. With random sets of seven
  characters, it misses 35 of 400, and 9 of those have a break that could have been avoided.

## Finding your way in the code
Start at `run` in src/main.stet, which lists the steps of a run. All the files below are in src/.

1. options.stet declares the command line, and overwrite.stet refuses outputs that would spoil a file.
2. input.stet reads the set and the art, and charset.stet turns the set into a target and an encoding.
   colored.stet takes the color codes out, so the drawing never sees them. character.stet finds where each
   character begins, and picture.stet lays them out in columns.
3. conversion.stet does the main job, with these modules:
   - python.py supplies the characters' names and the code pages, from a sandbox. shape.stet reads arms and
     weights from the names, and figure.stet finds what's connected.
   - fit.stet redraws the picture. drawing.stet chooses each figure's lines from those in line_piece.stet, and
     lookalike.stet offers substitutes for the rest. neighbors.stet keeps a change from making an emoji.
   - coloring.stet works out each cell's colors, and chooses the codes that go back in.
   - marks.stet compares the result with the original, and report.stet writes that out as the map.
4. output.stet writes the art, and then the map or an error message.

`stet prove --thorough` checks the proofs, and `stet test --thorough --scripts` runs all the tests. NOTES.md
has the rules that must always hold, and the finer ones that this page leaves out.
