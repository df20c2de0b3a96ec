// `datumfit convert`, which rewrites a parameter file in the convention that's asked for.
import cli
import ../command_line { ConvertOptions }
import ../files/destination { Destination }
import ../files/input { read_parameters, refuse_to_overwrite }
import ../files/output { write }
import ../formats/parameter_file

pub fn run_convert(file: cli.File, options: ConvertOptions) {
  // It writes the file's record, in the convention that was asked for.
  claim before write(text, to) {
    to == Destination.of(options.out) and any read_parameters(from) returned given {
      from == file and text == parameter_file.encode(given.in_convention(options.to))
    }
  }

  claim if succeeds { write returned _ }

  record = read_parameters(file)
  refuse_to_overwrite(file, options.out)
  write(parameter_file.encode(record.in_convention(options.to)), Destination.of(options.out))
}
