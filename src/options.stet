// The command line, and the files that it names.
import cli
import ./failure { Failure }

// Fits Unicode text art into an old character set, keeping its lines joined.
pub data Options {
  art: cli.FileOrDash?,  // the art, in UTF-8 (default: standard input)
  to: Text?,             // cp437 (default), pc (cp437 with ☺ ♥ ►), cp850, koi8-r, ascii, etc.
  chars: cli.File?,      // fit to the characters in a UTF-8 file instead
  raw: Bool,             // write the code page's own bytes, and not UTF-8
  ice: Bool,             // the color code 5 brightens the background, and doesn't blink
  no_color: Bool,        // leave out every color code
  out: cli.File?,        // write the art here (default: standard output)
  map: cli.File?,        // write the map of compromises here (default: standard error)
}

pub Options is cli.Cli {
  art as "ART",
  to as "-t --to CODE_PAGE",
  chars as "--chars FILE",
  out as "-o --out FILE",
  map as "-m --map FILE"
}

// As a `where` on Options, a conflict would be reported without knowing which files are inputs.
pub fn Options.refuse_conflicts(self) {
  if @chars is none { return }
  if @to is not none {
    fail Failure.bad_input("give --to or --chars, but not both (see --help)")
  }

  if @raw {
    fail Failure.bad_input("--raw needs a code page, and --chars has none (see --help)")
  }
}

// These lead to the files that the standard streams are redirected to or from.
pub fn Options.art_file(self) -> Path { @art?.path() else "/dev/stdin" }
pub fn Options.out_file(self) -> Path { @out?.path() else "/dev/stdout" }
pub fn Options.map_file(self) -> Path { @map?.path() else stderr_file() }
pub fn stderr_file() -> Path { "/dev/stderr" }

pub fn Options.input_files(self) -> List<Path> {
  if @chars is some(file) { [@art_file(), file.path()] } else { [@art_file()] }
}
