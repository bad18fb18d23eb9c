import server/scenarios { CommandResult, read_file, read_file_bytes, run_command, write_file }

const frame = "╭─╮\n╰─╯\n"

fn with_tool(scene: fn()) {
  scenarios.run(main, autostart: false, files: [("art", frame), ("set", "\u{feff}+ -\n")], scene)
}

fn refusal(message: Str) -> CommandResult {
  CommandResult { exit_code: 2, stderr: "boxfit: {message}\n" }
}

test "the target is cp437, another code page or a list" with scenarios {
  with_tool(() => {
    expect run_command("art").stdout == "┌─┐\n└─┘\n"
    expect run_command("--to ascii", input: frame).stdout == "+-+\n+-+\n"
    expect run_command("--chars set -", input: "\u{feff}{frame}").stdout == "+-+\n+-+\n"
    expect run_command("", input: "") == CommandResult { stderr: "\nNo compromises.\n" }
  })
}

test "--raw writes the code page's bytes" with scenarios {
  with_tool(() => {
    expect run_command("art --raw --out nfo").exit_code == 0
    expect read_file_bytes("nfo") == [0xda, 0xc4, 0xbf, 10, 0xc0, 0xc4, 0xd9, 10]
  })
}

test "bad input is refused with a reason" with scenarios {
  with_tool(() => {
    write_file("old", [0xda, 0xc4])
    write_file("tight", "+-|\n")
    expect run_command("gone") == refusal("\"gone\": no such file or folder")
    expect run_command("old") == refusal("the art isn't UTF-8")
    expect run_command("art --chars old") == refusal("the character set isn't UTF-8")
    expect run_command("art --chars tight") == refusal("the character set has to include a space")
    expect run_command("art --to utf-8") == refusal("\"utf-8\" isn't a single-byte code page")
    expect run_command("", input: "a\u{1b}[0m")
      == refusal("row 1, column 2 has the control character U+001B")
    expect run_command("art --chars set --to ascii").stderr.contains("not both")
    expect run_command("art --chars set --raw").stderr.contains("--raw needs a code page")
  })
}

test "an input is never overwritten" with scenarios {
  with_tool(() => {
    expect run_command("art --out ./art") == refusal("an output would overwrite an input")
    expect run_command("art --chars set --out set") == refusal("an output would overwrite an input")
    expect run_command("art --map art") == refusal("an output would overwrite an input")
    expect read_file("art") == frame
  })
}

test "output that can't be written exits with 1" with scenarios {
  with_tool(() => { expect run_command("art --out gone/nfo").exit_code == 1 })
}

test "the map goes to standard error, or to a file of its own" with scenarios {
  with_tool(() => {
    map = run_command("art").stderr
    expect map.starts_with("s.s\ns.s\n\nKey:\n")
    expect run_command("art --out nfo --map map") == CommandResult {}
    expect read_file("map") == map
    expect run_command("art --map gone/map").exit_code == 1
    expect run_command("art --out new --map ./new")
      == refusal("the map would overwrite the fitted art")
    expect read_file("new") == "┌─┐\n└─┘\n"
  })
}
