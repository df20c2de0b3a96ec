// Reads the files that the command line names, and keeps outputs from replacing them.
import cli
import io
import ../datum/parameters { Parameters }
import ../datum/stations { Stations }
import ../failure { Failure, write_failure }
import ../formats/coordinate_file
import ../formats/parameter_file

fn read_file(file: cli.File) -> List<u8> {
  claim before io.read(path, _) { path == file.path() }
  claim if succeeds {
    any io.read(path, _) returned contents { path == file.path() and result == contents }
  }

  io.read(file.path()) catch e { fail Failure.bad_input(e.unquoted()) }
}

pub fn read_parameters(file: cli.File) -> Parameters {
  claim if succeeds {
    any read_file(from) returned bytes { from == file and parameter_file.decode(bytes) == result }
  }

  contents = read_file(file)
  parameter_file.decode(contents) catch e {
    fail Failure.bad_input("{file.text()}: {parameter_file.explain(contents, e)}")
  }
}

pub fn read_stations(file: cli.File) -> Stations {
  claim if succeeds {
    any read_file(from) returned bytes {
      from == file and identical(coordinate_file.decode(bytes), result)
    }
  }

  contents = read_file(file)
  coordinate_file.decode(contents) catch e { fail Failure.bad_input("{file.text()}: {e.message}") }
}

// Call this after reading the input, so that a failure to compare the two is the output's fault.
pub fn refuse_to_overwrite(input: cli.File, out: cli.File?, option: Str = "--out") {
  output = out else return
  is_input = io.is_same_file(input.path(), output.path()) catch e { fail write_failure(e) }
  if is_input {
    fail Failure.bad_input("{option} would overwrite the input {input.text()}")
  }
}
