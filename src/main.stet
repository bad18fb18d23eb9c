// boxfit [--to CODE_PAGE | --chars FILE] [--raw] [--ice] [--no-color]
//        [--out FILE] [--map FILE] [ART]
import cli
import io
import system
import ./conversion { Conversion }
import ./failure { Failure }
import ./input
import ./options { Options, stderr_file }
import ./overwrite

fn write(path: Path, bytes: [u8]) {
  io.save_or_print(path, add => add(bytes)) catch e { fail Failure.write_failed("{e}") }
}

fn write_stderr(bytes: [u8]) {
  if Stderr.write(bytes) is :failed(reason) {
    fail Failure.write_failed("standard error: {reason}")
  }
}

fn run(options: Options) {
  // Nothing is written to a file until it has been compared with both inputs.
  claim before io.save_or_print(output, _) {
    output is some(file) and overwrite.differs_from_inputs(options, file)
  }

  claim before Stderr.write(_) { overwrite.differs_from_inputs(options, options.map_file()) }

  options.refuse_conflicts()
  overwrite.refuse_for_inputs(options)
  overwrite.refuse_for_fitted_art(options)

  charset = input.read_charset(options)
  converted = Conversion(input.read_art(options), charset.target, options.ice)
  compromises = converted.map()
  write(options.out_file(), charset.encode(converted.into_output()))

  // Two names for a new file can only be compared now that it exists.
  overwrite.refuse_for_fitted_art(options)
  follows_art = overwrite.shares_art_stream(options, options.map_file()) catch e {
    fail Failure.write_failed("{e}")
  }

  if follows_art {
    write(options.out_file(), compromises)
  } else if options.map is none {
    write_stderr(compromises)
  } else {
    write(options.map_file(), compromises)
  }
}

fn report_error(options: Options, code: u8, message: Str) -> u8 {
  claim before io.save_or_print(output, _) {
    overwrite.is_one_file(output, stderr_file()) returned true
      and overwrite.stderr_differs_from_inputs(options)
  }

  if overwrite.stderr_may_be_input(options) { return code }

  // If it's the art's stream that has failed, standard error may still work.
  line: LogLine = "boxfit: {system.unquoted_line(message)}"
  if overwrite.shares_art_stream(options, stderr_file()) catch _ { false } {
    write(options.out_file(), "{line}\n") catch _ { Log.line(line) }
  } else {
    Log.line(line)
  }

  code
}

fn main() -> u8 {
  // There's no way to change a file but the one that `run` and `report_error` check.
  claim never uses files except [files.read, io.save_or_print]
  claim never uses io.save_or_print except [run, report_error]

  // Once the options have been read, a message is only written where it can't reach an input.
  claim before Log.line(_) {
    every cli.read<Options>(_, _, _, _, _) returned given {
      overwrite.stderr_differs_from_inputs(given)
    }
  }

  options = cli.read<Options>("boxfit") catch e { return cli.report(e) }
  run(options) catch failure {
    return match failure {
      :bad_input(message) => report_error(options, 2, message)
      :write_failed(message) => report_error(options, 1, message)
    }
  }

  0
}
