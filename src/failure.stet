// The ways that a run can fail, and their exit codes.
import io
import system

// Each case holds the message for the user.
pub type Failure = refused(Text) | bad_input(Text) | write_failed(Text)

pub fn write_failure(cause: io.Error) -> Failure {
  :write_failed("couldn't write the output: {cause.unquoted()}")
}

pub fn report_failure(failure: Failure) -> u8 {
  (exit_code, message): (u8, Str) = match failure {
    :refused(text) => (1, text)
    :bad_input(text) => (2, text)
    :write_failed(text) => (3, text)
  }

  io.report(exit_code, "datumfit: {system.unquoted_line(message)}")
}
