// Writes a text to its destination.
import io
import ../failure { Failure, write_failure }
import ./destination { Destination }

// A file is replaced all at once.
pub fn write(text: Str, to: Destination) {
  claim before io.save_or_print(path, _) { to is :named(file) and path == file.path() }
  claim before io.write_stdout(bytes) { to is :standard_output and bytes == text.bytes }
  claim if succeeds { io.save_or_print returned _ or io.write_stdout returned _ }
  claim if fails { fails Failure.write_failed(_) }

  // `save_or_print` can print too, but a closed pipe would then end the run without a message.
  {
    match to {
      :standard_output => io.write_stdout(text)
      :named(file) => io.save_or_print(file.path(), add => add(text))
    }
  } catch e {
    fail write_failure(e)
  }
}

// Writes what always goes to standard output, such as the report.
pub fn print(text: Str) {
  claim before write(given, to) { given == text and to is :standard_output }
  claim if succeeds { write returned _ }

  write(text, :standard_output)
}
