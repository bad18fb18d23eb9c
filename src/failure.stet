// Why a run stopped. Each case holds the message for the user.
pub type Failure = bad_input(Text) | write_failed(Text)

pub fn Failure.message(self) -> Str {
  match self {
    :bad_input(message) | :write_failed(message) => message
  }
}

pub fn Failure.exit_code(self) -> u8 {
  match self {
    :bad_input(_) => 2
    :write_failed(_) => 1
  }
}
