// The command line, and all reading and writing of files.
import cli
import file_details
import io
import ./command_line { ApplyOptions, Command, ConvertOptions, FitOptions, help_text }
import ./datum/parameters { Convention, Parameters }
import ./datum/stations { Stations }
import ./datum/transform { Transform }
import ./failure { Failure, report_failure, write_failure }
import ./files/destination { Destination, overlap }
import ./files/input { read_parameters, read_stations, refuse_to_overwrite }
import ./files/output { print, write }
import ./fitting/fit { Distance }
import ./fitting/leave_out { Outcome, Plan }
import ./fitting/matching { Pair, match_by_id }
import ./formats/coordinate_file
import ./formats/parameter_file
import ./formats/report
import ./formats/residual_file

// No run overwrites an input. Each file that it has read was found not to be the output, and it
// reads no more once it has begun to write. These cover any command that's added later, too.
claim before io.save_or_print(out, _) {
  if out is some(output) {
    every io.read(input, _) returned _ { io.is_same_file(input, output) returned false }
  }
}

claim before io.read(_, _) { io.save_or_print never called }

// The only way to write is the one that replaces a file all at once.
claim never uses files except [
  io.read,
  io.stat,
  io.stat_no_follow,
  io.is_same_file,
  io.is_within,
  file_details.link_target,
  io.save_or_print,
]

claim never uses io.save_or_print except [write]

// A link may be followed anywhere, but only a file that the command line names is ever read.
claim never uses io.read except [input.read_file]

fn read_plan(options: FitOptions, pairs: [Pair]) -> Plan {
  claim if succeeds {
    result.rejects == options.rejects()
      and identical(result.checked, leave_out.check_ids(options.check.map(id => id.text()), pairs))
  }

  rejects = options.rejects()
  checked = leave_out.check_ids(options.check.map(id => id.text()), pairs) catch e {
    match e {
      :unmatched(id) => fail Failure.bad_input("--check {id}: that id isn't in both files")
      :repeated(id) => fail Failure.bad_input("--check {id} was given twice (see --help)")
    }
  }

  Plan { checked, rejects }
}

const clash_message = "--out and --residuals name the same file, so it can't write both"

fn warning_about(record: Parameters) -> Text? {
  warning = try report.large_rotation_warning(record)
  "datumfit: warning: {warning}"
}

// After `> job 2> job`, standard error would write over the top of the report.
fn warn_below_report(record: Parameters) {
  warning = warning_about(record) else return
  if destination.is_standard_error_in_output_file() {
    print("{warning}\n")
  } else {
    io.print_error(warning)
  }
}

fn both_outputs(outcome: Outcome) -> Text {
  claim result.bytes
    == residual_file.encode(outcome).bytes + parameter_file.encode(outcome.fitted.record).bytes

  residual_file.encode(outcome) + parameter_file.encode(outcome.fitted.record)
}

// Refuses outputs that would replace the report's file, or each other.
fn refuse_clashes(options: FitOptions) {
  out = Destination.of(options.out)
  refuse_to_replace_report(out, "--out")
  residuals = Destination.of(options.residuals else return)
  refuse_to_replace_report(residuals, "--residuals")
  if overlap(residuals, out) is :one_file { fail Failure.bad_input(clash_message) }
}

fn refuse_to_replace_report(to: Destination, option: Str) {
  if overlap(to, :standard_output) is :one_file {
    fail Failure.bad_input("{option} would replace the file that standard output goes to")
  }
}

// How the residuals and the parameters get to their destinations.
type Route =
  | parameters_only(Destination)
  | in_turn(residuals: Destination, parameters: Destination)
  // A pipe's reader may leave as soon as it's closed, so one write has to carry both.
  | together(Destination)

fn route(options: FitOptions) -> Route {
  out = beside_report(options.out)
  residuals = beside_report(options.residuals else return :parameters_only(out))
  if residuals is :named(_) and overlap(residuals, out) is :one_stream {
    :together(residuals)
  } else {
    :in_turn(residuals, out)
  }
}

// An output whose stream leads to the report is printed, whatever its name. After `> job 2> job`,
// the other stream would start from the top.
fn beside_report(file: cli.File) -> Destination {
  to = Destination.of(file)
  if overlap(to, :standard_output) is :one_stream { :standard_output } else { to }
}

fn write_outputs(outcome: Outcome, options: FitOptions) {
  // --residuals gets the residuals, and once they're written, --out gets the record. A stream that
  // they share gets both. Apart from those, it only prints the warning.
  claim before write(text, to) {
    (text == residual_file.encode(outcome) and leads_to(options.residuals, to))
      or (text == parameter_file.encode(outcome.fitted.record)
        and leads_to(options.out, to)
        and has_written_residuals(outcome, options))
      or (text == both_outputs(outcome)
        and leads_to(options.residuals, to)
        and is_shared(to, options))
      or (to is :standard_output
        and warning_about(outcome.fitted.record) is some(warning)
        and text == "{warning}\n")
  }

  // If it succeeds, it has written the record, and the residuals if they were asked for.
  claim if succeeds {
    (was_written(parameter_file.encode(outcome.fitted.record), options.out)
        and has_written_residuals(outcome, options))
      or was_written(both_outputs(outcome), options.residuals)
  }

  claim if fails { fails Failure.write_failed(_) }

  record = outcome.fitted.record
  match route(options) {
    :parameters_only(out) => {
      warn_below_report(record)
      write(parameter_file.encode(record), out)
    }
    :in_turn(residuals, out) => {
      write(residual_file.encode(outcome), residuals)
      warn_below_report(record)

      // Some names only turn out to be one file once it exists, such as a link to a new file.
      if overlap(residuals, out) is :one_file { fail Failure.write_failed(clash_message) }
      write(parameter_file.encode(record), out)
    }
    :together(stream) => {
      warn_below_report(record)
      write(both_outputs(outcome), stream)
    }
  }
}

// The option names this destination, or was found to lead to standard output.
spec fn leads_to(option: cli.File?, to: Destination) -> Bool {
  option is not none
    and (to == Destination.of(option)
      or (to is :standard_output and overlap(Destination.of(option), to) returned :one_stream))
}

spec fn is_shared(stream: Destination, options: FitOptions) -> Bool {
  stream is :named(_) and any overlap(first, second) returned found {
    first == stream and leads_to(options.out, second) and found is :one_stream
  }
}

spec fn was_written(text: Str, option: cli.File?) -> Bool {
  any write(given, to) returned _ { given == text and leads_to(option, to) }
}

spec fn has_written_residuals(outcome: Outcome, options: FitOptions) -> Bool {
  options.residuals is none or was_written(residual_file.encode(outcome), options.residuals)
}

spec fn spares_report(option: cli.File?) -> Bool {
  option is none
    or overlap(Destination.of(option), :standard_output) returned :apart
    or overlap(Destination.of(option), :standard_output) returned :one_stream
}

// The inputs get the blame exactly if one couldn't be read or would have been overwritten, if
// --check or --reject was misused, or if an output was found to clash with the report or the other
// output before the fit.
spec fn is_input_at_fault() -> Bool {
  read_stations failed _
    or read_parameters failed _
    or read_plan failed _
    or io.is_same_file returned true
    or (overlap returned :one_file and leave_out.fit_the_rest never called)
}

spec fn was_read(file: cli.File, positions: Stations) -> Bool {
  any read_stations(from) returned found { from == file and identical(found, positions) }
}

fn run_fit(source_file: cli.File, target_file: cli.File, options: FitOptions) {
  // The first file is the source, and the second is the target.
  claim before match_by_id(source, target) {
    was_read(source_file, source) and was_read(target_file, target)
  }

  // The fit gets just the matched stations, and the user's options. By then the unmatched ids have
  // been listed, so they are even if it's refused.
  claim before leave_out.fit_the_rest(pairs, plan, convention, threshold) {
    convention == options.convention
      and threshold == options.threshold
      and any read_plan(given, shared) returned wanted {
        given == options and identical(shared, pairs[..]) and identical(wanted, plan)
      }
      and any match_by_id(_, _) returned matching {
        identical(pairs, matching.pairs) and print(report.of_matching(matching)) returned _
      }
  }

  // Nothing is printed, and so nothing is saved, until both outputs are known to spare the report.
  claim before print(_) {
    spares_report(options.out) and spares_report(options.residuals)
  }

  // No file is written until that fit's report has been printed.
  claim before write_outputs(saved, given) {
    given == options and any leave_out.fit_the_rest(_, plan) returned found {
      saved == found and print(report.of_outcome(found, plan.rejects, options.threshold)) returned _
    }
  }

  // Apart from that, it writes nothing but the report and a warning, with --residuals or without.
  claim before print(text) {
    any match_by_id(_, _) returned matching { text == report.of_matching(matching) }
      or any leave_out.fit_the_rest(_, plan) returned found {
        text == report.of_outcome(found, plan.rejects, options.threshold)
          or (warning_about(found.fitted.record) is some(warning) and text == "{warning}\n")
      }
  }

  claim if succeeds { write_outputs returned _ }
  claim (fails Failure.bad_input(_)) == is_input_at_fault()
  claim leave_out.fit_the_rest.calls.size <= 1
  claim never uses files except [files.read, write]
  claim never uses write except [print, write_outputs]

  matched = match_by_id(read_stations(source_file), read_stations(target_file))
  plan = read_plan(options, matched.pairs)
  refuse_to_overwrite(source_file, options.out)
  refuse_to_overwrite(target_file, options.out)
  refuse_to_overwrite(source_file, options.residuals, "--residuals")
  refuse_to_overwrite(target_file, options.residuals, "--residuals")
  refuse_clashes(options)

  // This comes before the fit, since mistyped ids are the likeliest reason for too few stations.
  print(report.of_matching(matched))
  outcome = leave_out.fit_the_rest(
    matched.pairs, plan, options.convention, options.threshold,
  ) catch refusal {
    fail Failure.refused(report.of_refusal(refusal, has_checks: not plan.checked.is_empty()))
  }

  print(report.of_outcome(outcome, plan.rejects, options.threshold))
  write_outputs(outcome, options)
}

fn run_apply(parameters_file: cli.File, stations_file: cli.File, options: ApplyOptions) {
  // It writes the second file's stations, moved by the first file's record.
  claim before write(text, to) {
    to == Destination.of(options.out) and any read_parameters(first) returned given {
      first == parameters_file and any read_stations(second) returned positions {
        second == stations_file
          and text == coordinate_file.encode(Transform.of(given).apply_to_all(positions))
      }
    }
  }

  claim if succeeds { write returned _ }

  record = read_parameters(parameters_file)
  source = read_stations(stations_file)
  refuse_to_overwrite(parameters_file, options.out)
  refuse_to_overwrite(stations_file, options.out)
  target = Transform.of(record).apply_to_all(source) catch e {
    fail Failure.refused("station {e.id} would be moved beyond the largest coordinate")
  }

  if warning_about(record) is some(warning) { io.print_error(warning) }
  write(coordinate_file.encode(target), Destination.of(options.out))
}

fn run_convert(file: cli.File, options: ConvertOptions) {
  // It writes the file's record, in the convention that was asked for.
  claim before write(text, to) {
    to == Destination.of(options.out) and any read_parameters(from) returned given {
      from == file and text == parameter_file.encode(given.in_convention(options.to))
    }
  }

  claim if succeeds { write returned _ }

  record = read_parameters(file)
  refuse_to_overwrite(file, options.out)
  write(parameter_file.encode(record.in_convention(options.to)), Destination.of(options.out))
}

fn run(command: Command) {
  // Each command gets its own files, in the order that they were given.
  claim before run_fit(first, second, given) { command == :fit(first, second, given) }
  claim before run_apply(first, second, given) { command == :apply(first, second, given) }
  claim before run_convert(first, given) { command == :convert(first, given) }
  claim if succeeds {
    run_fit returned _ or run_apply returned _ or run_convert returned _
  }

  claim (fails Failure.bad_input(_)) == is_input_at_fault()
  claim never uses write except [run_fit, run_apply, run_convert]

  match command {
    :fit(source_file, target_file, options) => run_fit(source_file, target_file, options)
    :apply(parameters_file, stations_file, options) =>
      run_apply(parameters_file, stations_file, options)
    :convert(file, options) => run_convert(file, options)
  }
}

fn main() -> u8 {
  claim before run(given) { cli.read<Command> returned given }
  claim if run failed _ { result != 0 }
  claim if run failed :refused(_) { result == 1 }
  claim if run failed :bad_input(_) { result == 2 }
  claim if run failed :write_failed(_) { result == 3 }
  claim run called or cli.read<Command> failed _

  command = cli.read<Command>("datumfit", reject_repeats: true, prints_help: false) catch e {
    if e.reason is not :help { return cli.report(e) }

    // `cli` could print the help, but wouldn't exit with 3 if it was lost.
    print(help_text(e)) catch cause { return report_failure(cause) }
    return 0
  }

  run(command) catch cause { return report_failure(cause) }
  0
}
