// boxfit [--to CODE_PAGE | --chars FILE] [--raw] [--ice] [--no-color]
//        [--out FILE] [--map FILE] [ART]
import cli
import io
import system
import ./conversion { Conversion }
import ./failure { Failure }
import ./input
import ./options { Options, stderr_file }

// A device such as /dev/null doesn't count, since it has nothing to overwrite.
fn is_one_file(one: Path, other: Path) -> Bool {
  claim if succeeds and not result {
    io.is_same_file(one, other) returned false or any io.stat(path) returned found {
      identical(path, one) and found?.kind is not some(:file)
    }
  }

  io.is_same_file(one, other) and io.stat(one)?.kind is some(:file)
}

fn refuse_same_file(first: Path?, other: Path, message: Str) {
  claim if succeeds and first is some(one) { is_one_file(one, other) returned false }

  one = first else return
  is_same = is_one_file(one, other) catch e { fail Failure.bad_input("{e}") }
  if is_same { fail Failure.bad_input(message) }
}

fn is_stream(output: cli.File?) -> Bool {
  file = output else return true
  file.text() is "/dev/stdout" | "/dev/stderr" | "/dev/fd/1" | "/dev/fd/2"
}

// After `> o 2> o` each stream has its own position in the file, so what's bound for that file has
// to go through the art's stream, or it would overwrite the art.
fn shares_art_stream(options: Options, output: Path) -> Bool {
  is_stream(options.out) and is_one_file(options.out_file(), output)
}

fn refuse_shared_output(options: Options) {
  // Streams may share a file, as with `> file 2>&1`, since the map then follows the art.
  if is_stream(options.out) and is_stream(options.map) { return }

  refuse_same_file(options.out_file(), options.map_file(), "the map would overwrite the fitted art")
}

fn write(path: Path, bytes: [u8]) {
  io.save_or_print(path, add => add(bytes)) catch e { fail Failure.write_failed("{e}") }
}

fn write_stderr(bytes: [u8]) {
  if Stderr.write(bytes) is :failed(reason) {
    fail Failure.write_failed("standard error: {reason}")
  }
}

fn run(options: Options) {
  // Nothing is written to a file until it has been compared with both inputs.
  claim before io.save_or_print(output, _) {
    refuse_same_file(options.art_file(), output, _) returned _
      and refuse_same_file(options.chars?.path(), output, _) returned _
  }

  claim before Stderr.write(_) {
    refuse_same_file(options.art_file(), options.map_file(), _) returned _
      and refuse_same_file(options.chars?.path(), options.map_file(), _) returned _
  }

  options.refuse_conflicts()
  for output in [options.out_file(), options.map_file()] {
    for source in [options.art_file(), options.chars?.path()] {
      refuse_same_file(source, output, "an output would overwrite an input")
    }
  }

  refuse_shared_output(options)

  charset = input.read_charset(options)
  converted = Conversion(input.read_art(options), charset.target, options.ice)
  compromises = converted.map()
  write(options.out_file(), charset.encode(converted.into_output()))

  // Two names for a new file can only be compared now that it exists.
  refuse_shared_output(options)
  follows_art = shares_art_stream(options, options.map_file()) catch e {
    fail Failure.write_failed("{e}")
  }

  if follows_art {
    write(options.out_file(), compromises)
  } else if options.map is none {
    write_stderr(compromises)
  } else {
    write(options.map_file(), compromises)
  }
}

fn stderr_leads_to(input: Path?) -> Bool {
  claim if not result and input is some(one) {
    is_one_file(one, stderr_file()) returned false or io.stat(one) failed _
  }

  // An input that can't be looked up leads nowhere, and the user has to hear of that.
  path = input else return false
  _ = io.stat(path) catch _ { return false }
  is_one_file(path, stderr_file()) catch _ { true }
}

fn report_error(options: Options, code: u8, message: Str) -> u8 {
  claim before io.save_or_print(output, _) {
    is_one_file(output, stderr_file()) returned true
      and stderr_leads_to(options.art_file()) returned false
      and stderr_leads_to(options.chars?.path()) returned false
  }

  if stderr_leads_to(options.art_file()) or stderr_leads_to(options.chars?.path()) { return code }

  // If it's the art's stream that has failed, standard error may still work.
  line: LogLine = "boxfit: {system.unquoted_line(message)}"
  if shares_art_stream(options, stderr_file()) catch _ { false } {
    write(options.out_file(), "{line}\n") catch _ { Log.line(line) }
  } else {
    Log.line(line)
  }

  code
}

fn main() -> u8 {
  // There's no way to change a file but the one that `run` and `report_error` check.
  claim never uses files except [files.read, io.save_or_print]
  claim never uses io.save_or_print except [run, report_error]

  // Once the options have been read, a message is only written where it can't reach an input.
  claim before Log.line(_) {
    every cli.read<Options>(_, _, _, _, _) returned given {
      stderr_leads_to(given.art_file()) returned false
        and stderr_leads_to(given.chars?.path()) returned false
    }
  }

  options = cli.read<Options>("boxfit") catch e { return cli.report(e) }
  run(options) catch failure {
    return match failure {
      :bad_input(message) => report_error(options, 2, message)
      :write_failed(message) => report_error(options, 1, message)
    }
  }

  0
}
