// boxfit [--to CODE_PAGE | --chars FILE] [--raw] [--ice] [--no-color]
//        [--out FILE] [--map FILE] [ART]
import cli
import io
import system
import ./charset { Charset }
import ./color_code
import ./colored { Colored }
import ./conversion { Conversion }
import ./failure { Failure }
import ./glossary

// Fits Unicode text art into an old character set, keeping its lines joined.
data Options {
  art: cli.FileOrDash?,  // the art, in UTF-8 (default: standard input)
  to: Text?,             // cp437 (default), pc (cp437 with ☺ ♥ ►), cp850, koi8-r, ascii, etc.
  chars: cli.File?,      // fit to the characters in a UTF-8 file instead
  raw: Bool,             // write the code page's own bytes, and not UTF-8
  ice: Bool,             // the color code 5 brightens the background, and doesn't blink
  no_color: Bool,        // leave out every color code
  out: cli.File?,        // write the art here (default: standard output)
  map: cli.File?,        // write the map of compromises here (default: standard error)
}

Options is cli.Cli {
  art as "ART",
  to as "-t --to CODE_PAGE",
  chars as "--chars FILE",
  out as "-o --out FILE",
  map as "-m --map FILE"
}

const default_code_page = "cp437"

// As a `where` on Options, a conflict would be reported without knowing which files are inputs.
fn refuse_conflicts(options: Options) {
  if options.chars is none { return }
  if options.to is not none {
    fail Failure.bad_input("give --to or --chars, but not both (see --help)")
  }

  if options.raw {
    fail Failure.bad_input("--raw needs a code page, and --chars has none (see --help)")
  }
}

fn read_text(path: Path?, what: Str) -> Text {
  bytes = io.reader_or_stdin(path).read_all() catch e { fail Failure.bad_input("{e}") }
  bytes.into_text() else fail Failure.bad_input("{what} isn't UTF-8")
}

fn read_art(options: Options) -> Colored {
  text = read_text(options.art?.path(), "the art")
  art = Colored.parse(text) catch e {
    problem = "{e.place} has the control character {glossary.code_point(e.char)}"
    hint = if e.char == color_code.escape { ", which doesn't begin a known color code" } else { "" }
    fail Failure.bad_input(problem + hint)
  }

  if options.no_color { Colored { ..art, codes: [] } } else { art }
}

fn read_charset(options: Options) -> Charset {
  if options.chars is some(file) {
    return Charset.listed(read_text(file.path(), "the character set"))
  }

  Charset.named(options.to else default_code_page, options.raw)
}

// These lead to the files that the standard streams are redirected to or from.
fn Options.art_file(self) -> Path { @art?.path() else "/dev/stdin" }
fn Options.out_file(self) -> Path { @out?.path() else "/dev/stdout" }
fn Options.map_file(self) -> Path { @map?.path() else stderr_file() }
fn stderr_file() -> Path { "/dev/stderr" }

// A device such as /dev/null doesn't count, since it has nothing to overwrite.
fn is_one_file(one: Path, other: Path) -> Bool {
  claim if succeeds and not result {
    io.is_same_file(one, other) returned false or any io.stat(path) returned found {
      identical(path, one) and found?.kind is not some(:file)
    }
  }

  io.is_same_file(one, other) and io.stat(one)?.kind is some(:file)
}

fn refuse_same_file(first: Path?, other: Path, message: Str) {
  claim if succeeds and first is some(one) { is_one_file(one, other) returned false }

  one = first else return
  is_same = is_one_file(one, other) catch e { fail Failure.bad_input("{e}") }
  if is_same { fail Failure.bad_input(message) }
}

fn is_stream(output: cli.File?) -> Bool {
  file = output else return true
  file.text() is "/dev/stdout" | "/dev/stderr" | "/dev/fd/1" | "/dev/fd/2"
}

// After `> o 2> o` each stream has its own position in the file, so what's bound for that file has
// to go through the art's stream, or it would overwrite the art.
fn shares_art_stream(options: Options, output: Path) -> Bool {
  is_stream(options.out) and is_one_file(options.out_file(), output)
}

fn refuse_shared_output(options: Options) {
  // Streams may share a file, as with `> file 2>&1`, since the map then follows the art.
  if is_stream(options.out) and is_stream(options.map) { return }

  refuse_same_file(options.out_file(), options.map_file(), "the map would overwrite the fitted art")
}

fn write(path: Path, bytes: [u8]) {
  io.save_or_print(path, add => add(bytes)) catch e { fail Failure.write_failed("{e}") }
}

fn write_stderr(bytes: [u8]) {
  if Stderr.write(bytes) is :failed(reason) {
    fail Failure.write_failed("standard error: {reason}")
  }
}

fn run(options: Options) {
  // Nothing is written to a file until it has been compared with both inputs.
  claim before io.save_or_print(output, _) {
    refuse_same_file(options.art_file(), output, _) returned _
      and refuse_same_file(options.chars?.path(), output, _) returned _
  }

  claim before Stderr.write(_) {
    refuse_same_file(options.art_file(), options.map_file(), _) returned _
      and refuse_same_file(options.chars?.path(), options.map_file(), _) returned _
  }

  refuse_conflicts(options)
  for output in [options.out_file(), options.map_file()] {
    for input in [options.art_file(), options.chars?.path()] {
      refuse_same_file(input, output, "an output would overwrite an input")
    }
  }

  refuse_shared_output(options)

  charset = read_charset(options)
  converted = Conversion(read_art(options), charset.target, options.ice)
  compromises = converted.map()
  write(options.out_file(), charset.encode(converted.into_output()))

  // Two names for a new file can only be compared now that it exists.
  refuse_shared_output(options)
  follows_art = shares_art_stream(options, options.map_file()) catch e {
    fail Failure.write_failed("{e}")
  }

  if follows_art {
    write(options.out_file(), compromises)
  } else if options.map is none {
    write_stderr(compromises)
  } else {
    write(options.map_file(), compromises)
  }
}

fn stderr_leads_to(input: Path?) -> Bool {
  claim if not result and input is some(one) {
    is_one_file(one, stderr_file()) returned false or io.stat(one) failed _
  }

  // An input that can't be looked up leads nowhere, and the user has to hear of that.
  path = input else return false
  _ = io.stat(path) catch _ { return false }
  is_one_file(path, stderr_file()) catch _ { true }
}

fn report_error(options: Options, code: u8, message: Str) -> u8 {
  claim before io.save_or_print(output, _) {
    is_one_file(output, stderr_file()) returned true
      and stderr_leads_to(options.art_file()) returned false
      and stderr_leads_to(options.chars?.path()) returned false
  }

  if stderr_leads_to(options.art_file()) or stderr_leads_to(options.chars?.path()) { return code }

  // If it's the art's stream that has failed, standard error may still work.
  line: LogLine = "boxfit: {system.unquoted_line(message)}"
  if shares_art_stream(options, stderr_file()) catch _ { false } {
    write(options.out_file(), "{line}\n") catch _ { Log.line(line) }
  } else {
    Log.line(line)
  }

  code
}

fn main() -> u8 {
  // There's no way to change a file but the one that `run` and `report_error` check.
  claim never uses files except [files.read, io.save_or_print]
  claim never uses io.save_or_print except [run, report_error]

  // Once the options have been read, a message is only written where it can't reach an input.
  claim before Log.line(_) {
    every cli.read<Options>(_, _, _, _, _) returned given {
      stderr_leads_to(given.art_file()) returned false
        and stderr_leads_to(given.chars?.path()) returned false
    }
  }

  options = cli.read<Options>("boxfit") catch e { return cli.report(e) }
  run(options) catch failure {
    return match failure {
      :bad_input(message) => report_error(options, 2, message)
      :write_failed(message) => report_error(options, 1, message)
    }
  }

  0
}
