// Reads the art and the character set that the options name.
import io
import ./charset { Charset }
import ./color_code
import ./colored { Colored }
import ./failure { Failure }
import ./glossary
import ./options { Options }

const default_code_page = "cp437"

fn read_text(path: Path?, what: Str) -> Text {
  bytes = io.reader_or_stdin(path).read_all() catch e { fail Failure.bad_input("{e}") }
  bytes.into_text() else fail Failure.bad_input("{what} isn't UTF-8")
}

pub fn read_art(options: Options) -> Colored {
  text = read_text(options.art?.path(), "the art")
  art = Colored.parse(text) catch e {
    problem = "{e.place} has the control character {glossary.code_point(e.char)}"
    hint = if e.char == color_code.escape { ", which doesn't begin a known color code" } else { "" }
    fail Failure.bad_input(problem + hint)
  }

  if options.no_color { Colored { ..art, codes: [] } } else { art }
}

pub fn read_charset(options: Options) -> Charset {
  if options.chars is some(file) {
    return Charset.listed(read_text(file.path(), "the character set"))
  }

  Charset.named(options.to else default_code_page, options.raw)
}
