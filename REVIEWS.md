# Reviews

## 2027-01-08, at 3bc3893
Two bugs, both small. Nothing that I tried moved a column, left a break unmarked or caused a panic.

### Bugs, worst first
**1. A visible character that Unicode joins to the one before it is erased, and its column isn't marked.**
- Input: `printf '(ﾟoﾟ)\n' | tmp/main`. The eyes are U+FF9F, which is common in text faces and sparkles.
- Right answer: `(?o?)`, with the map `.x.x.`, or a lookalike marked `~` in those columns. NOTES.md says
  that what has no substitute becomes `?`, and `ﾟ` alone on a row does. It isn't an accent as NOTES.md has
  them, since an accent takes no column and the program gives this one.
- What it did: `( o )`, with the map `~ ~ .`. The eyes are gone, and the map is blank under them. The `(`
  and the `o`, which didn't change, are "replaced by a lookalike". Only the list of substitutes shows the
  loss, as `(ﾟ  ->  (`.
- Likewise, `│ﾟ･✧│` gives `│ ?*│` and `s x~.`, which calls the loss "the same lines in another style", and
  `a 🏽 b` loses its swatch with no `?` or `x`. With a `--chars` file of ` ?･ﾟ`, `･ESC[91mﾟESC[0m` loses its
  red, and the map says "No compromises".

**2. The refusal to overwrite an input is itself written into that input.**
- Input: `printf '┏━┓\n┗━┛\n' > a`, and then `tmp/main a 2<> a`, or the likelier `tmp/main a >> a 2>&1`.
- Right answer: exit 2, with `a` as it was. Rule 6 of NOTES.md says that input files are never overwritten,
  "whether I name them or redirect them", and neither redirection changes the file by itself.
- What it did: exit 2. The first run left `a` holding only "boxfit: an output would overwrite an input".
  The second, like `2>> a`, added that line to the art. test/files.py leaves such lines out when it compares.

### For the owner to decide
The first five are gaps that README.md or NOTES.md names.
- **`--to pc --raw` writes → as byte 26, marked unchanged.** A viewer that stops there, as DOS's `TYPE`
  does, would hide the rest of the notes. • and its lookalike ● both become byte 7, the beep.
- **`--to pc --raw` turns `○◙♪←` into `°??◄`.** They're marked, but the ticket lists bytes for all four.
- **An unusual set can get a break that was avoidable, even in the smallest frame.** `┌┐` over `└┘`, with
  the set ` ╧┤╪╗╢`, gives `╪╗` over `╧╢`, marked `!`. `╪╪` over `╧╧` would join.
- **A large set with no crossings is slow on a dense grid.** With the Box Drawing block less its four-armed
  characters, rows of `┣━╋━╋…┫`, 80 wide, took 1.7 s for 25 and 42 s for 1,000. `pc` took 0.2 s for 1,000.
- **A DOS end-of-file mark gets the whole art refused,** even as the last byte of art that fits.
- **A file that's read through a pipe isn't protected.** `cat a | tmp/main --map a` replaces the art with
  its map, and exits 0. The program can't see that, but rule 6 could be read as promising it.
- **`--chars /dev/stdin` with no art named takes the art to be empty,** so `--out` is emptied, with exit 0.

### What else I tried, and found right
- 400 random colored tangles, in six targets and random sets, against a checker of my own: the grid, the
  set, the `!` marks, each cell's colors with and without `--ice`, and the output fed back in.
- 800 colored pictures of tabs, joiners, prefixes, accents and emoji. Fed back in, each came out the same,
  with the original's row widths. I also compared 30 odd strings' widths with the C library's.
- Every codec that Python has, with `--raw`, and the bytes of all 32 of the PC's symbols.
- Outputs that reach the input by a link or a redirection, one file for both outputs, a full disk, a
  missing folder, closed streams, and art that's cut short inside a character.
- Every character from U+00A0 up in one file, 200,000 true-color cells, a million rows, and long runs of
  flags, accents and tabs. Each took under 3 s.

## 2027-01-08, at 6e979f9
A second review of the same code, which looked where the first didn't. Two more bugs, both small and both
marked on the map. The two above are still open.

### Bugs, worst first
**1. A line that's in the set is changed, though no join needs it, so a frame loses its ornament.**
- Input: the frame on the left, with `--to cp850`.

      input           right answer    what it did     its map
      ╒══════════╕    ┌──────────┐    ┌──────────┐    wwwwwwwwwwww
      │   NEON   │    │   NEON   │    │   NEON   │    .   ....   .
      │   DRIFT  │    │   DRIFT  │    │   DRIFT  │    .   .....  .
      │   2027   │    │   2027   │    │   2027   │    .   ....   .
      └────══────┘    └────══────┘    └──────────┘    .....ww.....

- Why: NOTES.md lets a character that's in the set change only "to stay joined to one that isn't". cp850
  has `═`, its neighbors don't change, and the artist drew those meetings, so they still join.
  README.md allows that the search can miss "with an unusual set", but this is an ordinary one.
- Without the row `2027`, the `══` is kept. It was lost in 47 of 57 sizes of this frame.
- The default set does it too. `echo '━━━━━━━━─────────═───' | tmp/main` gives 21 of `─`, with no `═`.
  The mirror image, `───═─────────━━━━━━━━`, keeps its `═`.

**2. Some negated signs become their opposites.**
- Input: `printf 'demo =\u20e5 game\n' | tmp/main`. That's an equals sign with a stroke through it, HTML's `&bne;`.
- Right answer: `demo ? game`, marked `x`, as for `≠`. NOTES.md says that a negated sign has no substitute.
- What it did: `demo = game`, marked `~`, "replaced by a lookalike".
- Likewise, `<`, `>`, `≤` and `≥` lose U+20D2 (`&nvlt;` and so on), `≡` loses U+20E5, and `=` loses the
  short slash U+0337. `~` and `＝` even lose U+0338, the slash of `≠` itself.

### For the owner to decide
- **A bar drawn in heavy and light lines loses its meaning.** In cp437, `━━━━━━━━━━━━────────` (60%) comes
  out all `═`, like 100%, and 40% comes out all `─`, like 0%. It's marked `w`, and follows from the rule
  that single only joins double if it was drawn so. `════════════────────` would keep the picture.
- **`tmp/main a > o 2> o` loses the fitted art, with exit 0.** The map is written over it. NOTES.md lets
  the standard streams share a file, but only `2>&1` or appending makes that safe.
- **Other lookalikes change the sense too.** Text that's struck out by U+0336 comes out plain, and `10⁶`
  becomes `106`. In cp437, a Greek capital becomes its small letter, as in `Α` to `α` and `Δ` to `δ`.
- **`pc` misses some close lookalikes.** `❤ ♡ ▸ ▷ ♬ ◯` all become `?`, though it has `♥ ► ♫ ○`.
- **`☰` to `☷` and `⚊` to `⚏` count as two columns,** where glibc 2.36 gives them one. On a terminal that
  agrees with glibc, the padded substitute pushes the rest of the row one column right.

### What else I tried, and found right
- 2,400 pictures of overlapping frames in cp437, up to 79×25. Every stroke got its best weight.
- 3,200 small frames with mixed weights, in five code pages and three listed sets, against an exact solver.
  None had an avoidable break or change of arms. 29 had worse weights than the best, which led to bug 1.
- A table repeated 200 times, and one inside another frame, in five sets. Each came out as it does alone.
- The width of every character that Python knows, against glibc's. They differ only for the signs above
  and some rarer ones. I also read through the lookalikes for Latin and Greek letters and common symbols.
- The map's key, substitutes and broken joins, against the two grids, for 150 random pictures.
- 19 odd or bad color codes after a wide character and a tab, with and without `--no-color`.
- Named pipes, input split inside a character and a code, file names that aren't UTF-8, 30 runs at once
  into one file, and the program piped into itself. A refused run left the old outputs alone.
- Stray Python files and settings, an empty environment, odd names for `--to`, and no tmp/main.foreign.
- 500-row tangles, a 3,000-row frame and 800,000 accents. Each took under 5 s.
