// The command line, and all reading and writing of files.
import cli
import io
import system
import ./datum/parameters { Convention, Parameters }
import ./formats/parameter_file

// Fits, applies and converts seven-parameter datum transformations.
type Command =
  | convert(parameters: cli.File, ConvertOptions)  // rewrite a parameter file in another convention

data ConvertOptions {
  to: Convention,  // the convention to write
  out: cli.File?,  // the parameter file to write, in place of standard output
}

Command is cli.Cli
ConvertOptions is cli.Cli { to as "--to", out as "-o --out FILE" }

// The ways that a run can fail. Each one holds the message for the user.
type Failure = bad_input(Text) | write_failed(Text)

fn read_file(file: cli.File) -> List<u8> {
  io.read(file.path()) catch e { fail Failure.bad_input(e.unquoted()) }
}

fn read_parameters(file: cli.File) -> Parameters {
  contents = read_file(file)
  parameter_file.decode(contents) catch e {
    fail Failure.bad_input("{file.text()}: {parameter_file.explain(contents, e)}")
  }
}

fn refuse_to_overwrite(input: cli.File, out: cli.File?) {
  output = out else return
  is_input = io.is_same_file(input.path(), output.path()) catch e {
    fail Failure.bad_input(e.unquoted())
  }

  if is_input {
    fail Failure.bad_input("--out would overwrite the input {input.text()}")
  }
}

// Replaces the file all at once, or prints the text if there's no file.
fn write(text: Str, out: cli.File?) {
  io.save_or_print(out?.path(), add => add(text)) catch e {
    fail Failure.write_failed("couldn't write the output: {e.unquoted()}")
  }
}

fn convert(file: cli.File, options: ConvertOptions) {
  refuse_to_overwrite(file, options.out)
  record = read_parameters(file)
  write(parameter_file.encode(record.in_convention(options.to)), options.out)
}

fn run(command: Command) {
  match command {
    :convert(file, options) => convert(file, options)
  }
}

fn report_error(exit_code: u8, message: Str) -> u8 {
  io.report(exit_code, "datumfit: {system.unquoted_line(message)}")
}

fn main() -> u8 {
  command = cli.read<Command>("datumfit", reject_repeats: true) catch e { return cli.report(e) }
  run(command) catch failure {
    return match failure {
      :bad_input(message) => report_error(2, message)
      :write_failed(message) => report_error(3, message)
    }
  }

  0
}
