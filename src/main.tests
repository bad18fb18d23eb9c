import server/scenarios { CommandResult, read_file, read_file_bytes, run_command, write_file }
import ./samples { escaped }

const frame = "╭─╮\n╰─╯\n"

fn with_tool(scene: fn()) {
  scenarios.run(main, autostart: false, files: [("art", frame), ("set", "\u{feff}+ -\n")], scene)
}

fn refusal(message: Str) -> CommandResult {
  CommandResult { exit_code: 2, stderr: "boxfit: {message}\n" }
}

// Expects the art to be fitted, and returns its map.
fn expect_fitted(arguments: Str, art: Str, output: Str) -> Text {
  ran = run_command(arguments, input: escaped(art))
  expect (ran.exit_code, ran.stdout) == (0, escaped(output))
  ran.stderr
}

// Targets, and their own bytes.

test "the target is cp437, another code page or a list" with scenarios {
  with_tool(() => {
    expect run_command("art").stdout == "┌─┐\n└─┘\n"
    expect run_command("--to ascii", input: frame).stdout == "+-+\n+-+\n"
    expect run_command("--chars set -", input: "\u{feff}{frame}").stdout == "+-+\n+-+\n"
    expect run_command("", input: "") == CommandResult { stderr: "\nNo compromises.\n" }
  })
}

test "--raw writes the code page's bytes" with scenarios {
  with_tool(() => {
    expect run_command("art --raw --out nfo").exit_code == 0
    expect read_file_bytes("nfo") == [0xda, 0xc4, 0xbf, 10, 0xc0, 0xc4, 0xd9, 10]
  })
}

// The PC's symbols.

test "pc keeps the symbols that cp437 replaces" with scenarios {
  with_tool(() => {
    _ = expect_fitted(
      "--to pc",
      "╭──────────────╮\n│ ► code ♥ ☺ ★ │\n╰──────────────╯\n",
      "┌──────────────┐\n│ ► code ♥ ☺ * │\n└──────────────┘\n",
    )
    _ = expect_fitted(each("", "--to cp437"), "► code ♥ ☺\n", "> code * ?\n")
  })
}

test "pc, in either case, has all 32 symbols and marks them as unchanged" with scenarios {
  with_tool(() => {
    art = "☺☻♥♦♣♠•◘○◙♂♀♪♫☼\r\n►◄↕‼¶§▬↨↑↓→←∟↔▲▼⌂ é░╬\r\n"
    expect expect_fitted("--to {each("pc", "PC", "Pc")}", art, art)
      == "...............\n................. ...\n\nNo compromises.\n"
  })
}

test "--raw writes the symbols as their bytes, with their colors" with scenarios {
  with_tool(() => {
    map = expect_fitted(
      "--to pc --raw",
      "☺☻♥♦♣♠ hi\n►◄↕‼¶§▬↨↑↓∟↔▲▼⌂\n",
      "\u{1}\u{2}\u{3}\u{4}\u{5}\u{6} hi\n"
        + "\u{10}\u{11}\u{12}\u{13}\u{14}\u{15}\u{16}\u{17}\u{18}\u{19}"
        + "\u{1c}\u{1d}\u{1e}\u{1f}\u{7f}\n",
    )
    expect map.contains("No compromises")
    _ = expect_fitted("--to pc --raw", "^[91m♥^[0m ▶ go\n", "^[0;1;31;40m\u{3}^[0m \u{10} go\n")
  })
}

test "--raw replaces a symbol whose byte would move a column, end a row or begin a code"
    with scenarios {
  with_tool(() => {
    art = "○a\tb◙c♪\n←[31m^[1m→\r\n"
    _ = expect_fitted("--to pc", art, art)
    map = expect_fitted("--to pc --raw --out nfo", art, "")
    expect read_file_bytes("nfo") == concat([[0xf8], "a\tb?c?\n\u{11}[31m\u{1b}[1m\u{1a}\r\n"])
    expect map.starts_with("~.      .x.x\n~.....\n\n")
    expect expect_fitted("--to pc --raw", "◙♪←♫|\n", "??\u{11}\u{e}|\n").starts_with("xx~..\n")
  })
}

test "the symbols serve as lookalikes" with scenarios {
  with_tool(() => {
    map = expect_fitted("--to pc", "▶ play ◀ ™\n", "► play ◄ ?\n")
    expect map.starts_with("~ .... ~ x\n") and map.contains("lookalike")
  })
}

test "no symbol is a line, or stands in for one" with scenarios {
  with_tool(() => {
    expect expect_fitted("--to pc", "━━▬━━\n", "══▬══\n").starts_with("ww.ww\n")
    expect expect_fitted("--to pc", "┃ ┃\n∟━┛\n", "║ ║\n∟═╝\n").starts_with("w w\n.ww\n")
  })
}

test "the help tells of pc" with scenarios {
  with_tool(() => {
    expect run_command("--help").stdout.contains("pc (cp437 with ☺ ♥ ►)")
  })
}

// Characters, and their marks on the map.

test "a broken join is listed with both of its cells" with scenarios {
  with_tool(() => {
    write_file("set.txt", " ─?\n")
    expect expect_fitted("--chars set.txt", "── │\n   │\n", "── ?\n   ?\n")
      .contains("row 1, column 4 to row 2, column 4")
  })
}

test "a diagonal gets a lookalike, and its name is listed" with scenarios {
  with_tool(() => {
    expect expect_fitted("", "\u{2571}\u{2572}╳\n", "/\\X\n")
      .contains("U+2573 BOX DRAWINGS LIGHT DIAGONAL CROSS")
  })
}

test "a row keeps its columns and its ending, and a dropped byte-order mark is listed"
    with scenarios {
  with_tool(() => {
    write_file("set.txt", " ?|\n")
    expect expect_fitted("--chars set.txt", "\u{feff}猫\t┃\r\n", "?       |\r\n").contains("U+FEFF")
  })
}

test "what shows in its own columns has its own substitute and mark" with scenarios {
  with_tool(() => {
    expect expect_fitted("", "(ﾟoﾟ)\n", "(?o?)\n").starts_with(".x.x.\n")
    expect expect_fitted("", "╭───╮\n│ﾟ･✧│\n╰───╯\n", "┌───┐\n│??*│\n└───┘\n")
      .starts_with("s...s\n.xx~.\ns...s\n")
    expect expect_fitted("", "a 🏽 b\n👍🏽🇫🇮e\u{301}|\n", "a ?  b\n? ? é|\n")
      .starts_with(". x  .\nx x ~.\n")
  })
}

test "a lookalike is given up only in the row where a joiner could reach it" with scenarios {
  with_tool(() => {
    write_file("set.txt", " ?|☝Ⓜﾟ\u{200d}\n")
    expect expect_fitted("--chars set.txt", "ⓜ|\n☝ﾟ\u{200d}ⓜ|\n", "Ⓜ|\n☝ﾟ\u{200d}?|\n")
      .starts_with("~.\n..x.\n")
  })
}

test "a negated sign has no substitute, but is kept if the set has all of it" with scenarios {
  with_tool(() => {
    map = expect_fitted(
      "",
      "=\u{20e5} <\u{20d2} ≥\u{20d2} ≡\u{20e5} =\u{337} ~\u{338} \u{ff1d}\u{338}|\n"
        + "0\u{338} o\u{337} a\u{336}=\u{336} ≠ ≤\n",
      "? ? ? ? ? ? ? |\n0 o a= ? ≤\n",
    )
    expect map.starts_with("x x x x x x x .\n~ ~ ~~ x .\n")

    write_file("set.txt", " ?=<\u{20e5}\n")
    _ = expect_fitted("--chars set.txt", "=\u{20e5} <\u{20d2}\n", "=\u{20e5} ?\n")
  })
}

test "= with a stroke doesn't become ≠, even in a set that has it" with scenarios {
  with_tool(() => {
    expect expect_fitted("--to mac-roman", "=\u{338} ≠\n", "? ≠\n").starts_with("x .\n")
  })
}

// Color.

test "codes that the screen knows stay around the substitutes" with scenarios {
  with_tool(() => {
    _ = expect_fitted(
      "",
      "^[1;36m╭─^[35m┬─╮\n│^[0;44m★^[0m│ ^[31m│\n╰─┴─╯^[0m\n",
      "^[1;36m┌─^[35m┬─┐\n│^[0;44m*^[0m│ ^[31m│\n└─┴─┘^[0m\n",
    )
  })
}

test "colored art that fits comes back byte for byte" with scenarios {
  with_tool(() => {
    write_file("set.txt", " ┌┐└┘\n")
    map = expect_fitted(
      "--chars set.txt",
      "^[01;34m┌^[34m^[5m┐\r\n└┘^[m",
      "^[01;34m┌^[34m^[5m┐\r\n└┘^[m",
    )
    expect map.contains("No compromises")
  })
}

test "other colors are fitted, and all the codes rewritten" with scenarios {
  with_tool(() => {
    map = expect_fitted(
      "",
      "^[38;2;255;128;0m┌─^[38;5;51m┐\n└^[1;32m─^[22m┘^[39m ok\n",
      "^[0;33;40m┌─^[0;1;36;40m┐^[0m\n^[0;1;36;40m└^[0;1;32;40m─^[0;32;40m┘^[0m ok\n",
    )
    expect map.contains("#ff8000")
  })
}

test "dim lines stay visible, and hidden text stays hidden" with scenarios {
  with_tool(() => {
    map = expect_fitted(
      "",
      "^[38;5;235m╭─╮^[0m\n^[91;101mhid^[30;100mden^[0m\n",
      "^[0;1;30;40m┌─┐^[0m\n^[0;31;41mhid^[0;1;30;40mden^[0m\n",
    )
    expect map.contains("#262626")
  })
}

test "what shows in its own columns has its own colors" with scenarios {
  with_tool(() => {
    write_file("set.txt", " ?･ﾟ\n")
    _ = expect_fitted("--chars set.txt", "･^[91mﾟ^[0m\n", "･^[0;1;31;40mﾟ^[0m\n")
  })
}

test "--ice keeps bright backgrounds" with scenarios {
  with_tool(() => {
    map = expect_fitted(
      "--ice",
      "^[97;104mA^[0;5;41mB^[25mC^[0m\n",
      "^[0;1;5;37;44mA^[0;5;37;41mB^[0;37;41mC^[0m\n",
    )
    expect map.contains("No compromises")
  })
}

test "--no-color leaves out every code" with scenarios {
  with_tool(() => {
    _ = expect_fitted(
      "--no-color",
      "^[38;5;199m┏━^[44m┓\n┃e^[31m\u{301}┃\n┗━┛^[0m\n",
      "╔═╗\n║é║\n╚═╝\n",
    )
    expect expect_fitted("--no-color", "^[104ma", "a") == run_command("", input: "a").stderr
    _ = expect_fitted("--no-color --ice", "^[31ma", "a")
  })
}

test "--raw writes codes too, and padding has its character's colors" with scenarios {
  with_tool(() => {
    map = expect_fitted(
      "--to ascii --raw",
      "^[1;33;44;7m│猫^[27;5m│",
      "^[0;34;43m|? ^[0;1;5;33;44m|^[0m",
    )
    expect map.contains("#ffff55")
  })
}

test "--raw writes codes in the code page's bytes, as it does line endings" with scenarios {
  with_tool(() => {
    _ = expect_fitted("--to cp037 --raw --out nfo", "^[1m\n", "")
    expect read_file_bytes("nfo") == [0x27, 0xba, 0xf1, 0x94, 0x25]
  })
}

// Bad input.

test "bad input is refused with a reason" with scenarios {
  with_tool(() => {
    write_file("old", [0xda, 0xc4])
    write_file("tight", "+-|\n")
    expect run_command("gone") == refusal("\"gone\": no such file or folder")
    expect run_command("old") == refusal("the art isn't UTF-8")
    expect run_command("art --chars old") == refusal("the character set isn't UTF-8")
    expect run_command("art --chars tight") == refusal("the character set has to include a space")
    expect run_command("art --to utf-8") == refusal("\"utf-8\" isn't a single-byte code page")
    expect run_command("", input: "a\u{1a}")
      == refusal("row 1, column 2 has the control character U+001A")
    expect run_command("art --chars set --to ascii").stderr.contains("not both")
    expect run_command("art --chars set --raw").stderr.contains("--raw needs a code page")
    write_file("set.txt", " +-|\n")
    expect run_command("--chars set.txt --raw", input: "┌─┐\n")
      == refusal("--raw needs a code page, and --chars has none (see --help)")
  })
}

test "a bad code is refused with its place, even with --no-color" with scenarios {
  with_tool(() => {
    expect run_command(each("", "--no-color"), input: escaped("^[31m┌──┐\n^[32m│ ^[2C│\n"))
      == refusal(
        "row 2, column 3 has the control character U+001B, which doesn't begin a known color code"
      )
  })
}

test "a control character isn't read as a symbol" with scenarios {
  with_tool(() => {
    expect run_command(each("--to pc", "--to pc --raw"), input: "☺ ok\nab\u{1}\n")
      == refusal("row 2, column 3 has the control character U+0001")
  })
}

// Where the art and the map are written.

test "the map goes to standard error, or to a file of its own" with scenarios {
  with_tool(() => {
    map = run_command("art").stderr
    expect map.starts_with("s.s\ns.s\n\nKey:\n")
    expect run_command("art --out nfo --map map") == CommandResult {}
    expect read_file("map") == map
    expect run_command("art --map gone/map").exit_code == 1
    expect run_command("art --out new --map ./new")
      == refusal("the map would overwrite the fitted art")
    expect read_file("new") == "┌─┐\n└─┘\n"
  })
}

test "an input is never overwritten" with scenarios {
  with_tool(() => {
    expect run_command("art --out ./art") == refusal("an output would overwrite an input")
    expect run_command("art --chars set --out set") == refusal("an output would overwrite an input")
    expect run_command("art --map art") == refusal("an output would overwrite an input")
    expect read_file("art") == frame

    write_file("a", "┏━┓\n")
    expect run_command("a --out ./a") == refusal("an output would overwrite an input")
    expect read_file("a") == "┏━┓\n"
  })
}

test "output that can't be written exits with 1" with scenarios {
  with_tool(() => { expect run_command("art --out gone/nfo").exit_code == 1 })
}
