// Writes the fitted art, and then the map or an error message.
import io
import system
import ./failure { Failure }
import ./options { Options, stderr_file }
import ./overwrite

pub fn write_art(options: Options, art: [u8]) { save(options.out_file(), art) }

pub fn write_map(options: Options, map: Str) {
  // Two names for a new file can only be compared now that the art is in it.
  overwrite.refuse_for_fitted_art(options)

  if send_through_art_stream(options, options.map_file(), map) { return }
  if options.map is none { write_stderr(map) } else { save(options.map_file(), map) }
}

// The message is left out if it could end up in an input.
pub fn write_error(options: Options, message: Str) {
  claim before io.save_or_print(output, _) {
    overwrite.is_one_file(output, stderr_file()) returned true
      and overwrite.stderr_differs_from_inputs(options)
  }

  if overwrite.stderr_may_be_input(options) { return }

  // If it's the art's stream that has failed, standard error may still work.
  line: LogLine = "boxfit: {system.unquoted_line(message)}"
  is_sent = send_through_art_stream(options, stderr_file(), "{line}\n") catch _ { false }
  if not is_sent { Log.line(line) }
}

// After `> o 2> o` each stream has its own position in the file, so what's bound for that file has
// to go through the art's stream, or it would overwrite the art. Returns false, and writes nothing,
// if the destination is another file.
fn send_through_art_stream(options: Options, destination: Path, text: Str) -> Bool {
  is_shared = overwrite.shares_art_stream(options, destination) catch e {
    fail Failure.write_failed("{e}")
  }

  if is_shared { save(options.out_file(), text) }
  is_shared
}

fn save(path: Path, bytes: [u8]) {
  io.save_or_print(path, add => add(bytes)) catch e { fail Failure.write_failed("{e}") }
}

fn write_stderr(bytes: [u8]) {
  if Stderr.write(bytes) is :failed(reason) {
    fail Failure.write_failed("standard error: {reason}")
  }
}
