// `datumfit apply`, which moves a coordinate file's stations by a parameter file.
import cli
import ../command_line { ApplyOptions }
import ../datum/transform { Transform }
import ../failure { Failure }
import ../files/destination { Destination }
import ../files/input { read_parameters, read_stations, refuse_to_overwrite }
import ../files/output { write }
import ../formats/coordinate_file
import ./warning { warn }

pub fn run_apply(parameters_file: cli.File, stations_file: cli.File, options: ApplyOptions) {
  // It writes the second file's stations, moved by the first file's record.
  claim before write(text, to) {
    to == Destination.of(options.out) and any read_parameters(first) returned given {
      first == parameters_file and any read_stations(second) returned positions {
        second == stations_file
          and text == coordinate_file.encode(Transform.of(given).apply_to_all(positions))
      }
    }
  }

  claim if succeeds { write returned _ }

  record = read_parameters(parameters_file)
  source = read_stations(stations_file)
  refuse_to_overwrite(parameters_file, options.out)
  refuse_to_overwrite(stations_file, options.out)
  target = Transform.of(record).apply_to_all(source) catch e {
    fail Failure.refused("station {e.id} would be moved beyond the largest coordinate")
  }

  warn(record)
  write(coordinate_file.encode(target), Destination.of(options.out))
}
