// Asks the system which names lead to the same file, so that no output overwrites another file of
// the run.
import cli
import io
import ./failure { Failure }
import ./options { Options, stderr_file }

// Refuses a run whose art or map would be written into an input.
pub fn refuse_for_inputs(options: Options) {
  // This is a step toward the claims on `run`.
  claim if succeeds {
    differs_from_inputs(options, options.out_file())
      and differs_from_inputs(options, options.map_file())
  }

  for output in [options.out_file(), options.map_file()] {
    for input in options.input_files() {
      refuse_same_file(input, output, "an output would overwrite an input")
    }
  }
}

// Refuses a run whose map would be written over its art.
pub fn refuse_for_fitted_art(options: Options) {
  // Streams may share a file, as with `> file 2>&1`, since the map then follows the art.
  if is_stream(options.out) and is_stream(options.map) { return }

  refuse_same_file(options.out_file(), options.map_file(), "the map would overwrite the fitted art")
}

fn refuse_same_file(one: Path, other: Path, message: Str) {
  claim if succeeds { is_one_file(one, other) returned false }

  is_same = is_one_file(one, other) catch e { fail Failure.bad_input("{e}") }
  if is_same { fail Failure.bad_input(message) }
}

// Says whether the art goes to a standard stream, and `output` leads to that stream's file.
pub fn shares_art_stream(options: Options, output: Path) -> Bool {
  is_stream(options.out) and is_one_file(options.out_file(), output)
}

fn is_stream(output: cli.File?) -> Bool {
  file = output else return true
  file.text() is "/dev/stdout" | "/dev/stderr" | "/dev/fd/1" | "/dev/fd/2"
}

pub fn stderr_may_be_input(options: Options) -> Bool {
  claim if not result { stderr_differs_from_inputs(options) }

  for input in options.input_files() {
    if stderr_may_lead_to(input) { return true }
  }

  false
}

fn stderr_may_lead_to(input: Path) -> Bool {
  claim if not result {
    is_one_file(input, stderr_file()) returned false or io.stat(input) failed _
  }

  // An input that can't be looked up leads nowhere, and the user has to hear of that.
  _ = io.stat(input) catch _ { return false }

  // The input was looked up, so a failure here leaves it unknown where standard error leads. It may
  // be to the input, and it's better to lose a message than to spoil that.
  is_one_file(input, stderr_file()) catch _ { true }
}

// A device such as /dev/null doesn't count, since it has nothing to overwrite.
fn is_one_file(one: Path, other: Path) -> Bool {
  claim if succeeds and not result {
    io.is_same_file(one, other) returned false or any io.stat(path) returned found {
      identical(path, one) and found?.kind is not some(:file)
    }
  }

  io.is_same_file(one, other) and io.stat(one)?.kind is some(:file)
}

// The rest is for the claims. It names both inputs, so as not to share a slip in `input_files`.

// Says that the output has been compared with both inputs, and is neither.
pub spec fn differs_from_inputs(options: Options, output: Path) -> Bool {
  is_one_file(options.art_file(), output) returned false
    and if options.chars is some(file) { is_one_file(file.path(), output) returned false }
}

// Says the same of standard error, apart from an input that couldn't be looked up.
pub spec fn stderr_differs_from_inputs(options: Options) -> Bool {
  stderr_may_lead_to(options.art_file()) returned false
    and if options.chars is some(file) { stderr_may_lead_to(file.path()) returned false }
}
