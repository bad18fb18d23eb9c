// boxfit [--to CODE_PAGE | --chars FILE] [--raw] [--ice] [--no-color]
//        [--out FILE] [--map FILE] [ART]
import cli
import io
import ./conversion { Conversion }
import ./input
import ./options { Options }
import ./output
import ./overwrite

fn main() -> u8 {
  // There's no way to change a file but the one that `run` and `write_error` check.
  claim never uses files except [files.read, io.save_or_print]
  claim never uses io.save_or_print except [run, output.write_error]

  // Once the options have been read, a message is only written where it can't reach an input.
  claim before Log.line(_) {
    every cli.read<Options>(_, _, _, _, _) returned given {
      overwrite.stderr_differs_from_inputs(given)
    }
  }

  options = cli.read<Options>("boxfit") catch e { return cli.report(e) }
  run(options) catch failure {
    output.write_error(options, failure.message())
    return failure.exit_code()
  }

  0
}

fn run(options: Options) {
  // Nothing is written to a file until it has been compared with both inputs.
  claim before io.save_or_print(path, _) {
    path is some(file) and overwrite.differs_from_inputs(options, file)
  }

  claim before Stderr.write(_) { overwrite.differs_from_inputs(options, options.map_file()) }

  options.refuse_conflicts()
  overwrite.refuse_for_inputs(options)
  overwrite.refuse_for_fitted_art(options)

  charset = input.read_charset(options)
  converted = Conversion(input.read_art(options), charset.target, options.ice)
  map = converted.map()
  output.write_art(options, charset.encode(converted.into_output()))
  output.write_map(options, map)
}
