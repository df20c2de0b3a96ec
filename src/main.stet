// The command line, and all reading and writing of files.
import cli
import file_details
import io
import system
import ./datum/parameters { Convention, Parameters }
import ./datum/stations { Stations }
import ./datum/transform { Transform }
import ./failure { Failure, report_failure, write_failure }
import ./files/input { read_parameters, read_stations, refuse_to_overwrite }
import ./fitting/fit { Distance }
import ./fitting/leave_out { Outcome, Plan }
import ./fitting/matching { Pair, match_by_id }
import ./formats/coordinate_file
import ./formats/parameter_file
import ./formats/report
import ./formats/residual_file

// Fits, applies and converts seven-parameter datum transformations.
type Command =
  // fit the parameters that take the source's stations to the target's
  | fit(source: cli.File, target: cli.File, FitOptions)
  // move the stations of a coordinate file to the target datum
  | apply(parameters: cli.File, coordinates: cli.File, ApplyOptions)
  // rewrite a parameter file in another convention
  | convert(parameters: cli.File, ConvertOptions)

type Threshold = Distance where it >= 0

data FitOptions {
  convention: Convention,       // the convention of the rotations
  out: cli.File,                // the parameter file to write
  threshold: Threshold = 0.05,  // flag the residuals that are longer than this
  check: List<cli.AnyText>,     // keep this station out of the fit, and report its residual
  reject: List<Bool>,           // leave out one station at a time, until none is flagged
  residuals: cli.File?,         // save the residuals in this file, as CSV
}

data ApplyOptions {
  out: cli.File?,  // the coordinate file to write, in place of standard output
}

data ConvertOptions {
  to: Convention,  // the convention to write
  out: cli.File?,  // the parameter file to write, in place of standard output
}

Command is cli.Cli

FitOptions is cli.Cli {
  convention as "--convention"
  out as "-o --out FILE"
  threshold as "--threshold METRES"
  check as "--check ID"
  residuals as "--residuals FILE"
}

ApplyOptions is cli.Cli { out as "-o --out FILE" }
ConvertOptions is cli.Cli { to as "--to", out as "-o --out FILE" }

// No run overwrites an input. Each file that it has read was found not to be the output, and it
// reads no more once it has begun to write. These cover any command that's added later, too.
claim before io.save_or_print(out, _) {
  if out is some(output) {
    every io.read(input, _) returned _ { io.is_same_file(input, output) returned false }
  }
}

claim before io.read(_, _) { io.save_or_print never called }

// The only way to write is the one that replaces a file all at once.
claim never uses files except [
  io.read,
  io.stat,
  io.stat_no_follow,
  io.is_same_file,
  io.is_within,
  file_details.link_target,
  io.save_or_print,
]

claim never uses io.save_or_print except [write]

// A link may be followed anywhere, but only a file that the command line names is ever read.
claim never uses io.read except [input.read_file]

fn read_plan(options: FitOptions, pairs: [Pair]) -> Plan {
  claim if succeeds {
    result.rejects == (options.reject.size == 1)
      and identical(result.checked, leave_out.check_ids(options.check.map(id => id.text()), pairs))
  }

  // `cli` lets a Bool be repeated, even with `reject_repeats`. So the flag is a List of its uses.
  if options.reject.size > 1 {
    fail Failure.bad_input("--reject was given twice (see --help)")
  }

  checked = leave_out.check_ids(options.check.map(id => id.text()), pairs) catch e {
    match e {
      :unmatched(id) => fail Failure.bad_input("--check {id}: that id isn't in both files")
      :repeated(id) => fail Failure.bad_input("--check {id} was given twice (see --help)")
    }
  }

  Plan { checked, rejects: not options.reject.is_empty() }
}

// These are the names for which `io.save_or_print` would print.
fn is_standard_output(file: cli.File) -> Bool {
  var name = Text(file.text())
  while name.contains("/./") { name = name.replace("/./", "/") }
  name == "/dev/stdout" or name == "/dev/fd/1"
}

const clash_message = "--out and --residuals name the same file, so it can't write both"

// Linux follows no more links than this in one path.
const max_links = 40

// Whether the path stands for a stream that's already open, as /dev/stderr does. Such a path leads
// through a link in /proc, which is all that tells it from a name for the file behind the stream.
fn is_descriptor(start: Path) -> Bool {
  descriptors = io.stat("/proc/self/fd") else return false
  var path = start
  for _ in 0..max_links {
    link = io.stat_no_follow(path) else return false
    if link.kind is not :link { return false }
    if link.device == descriptors.device { return true }
    path = follow_link(path)
  }

  false
}

// Goes just one step, even if that's to another link.
fn follow_link(link: Path) -> Path {
  var target = system.decode_file_name(file_details.link_target(link))
  if not target.starts_with("/") and link.display().cut_last('/') is (folder, some(_)) {
    target = "{folder}/{target}"
  }

  system.any_path(target)
}

// What two names for outputs have in common.
type Overlap =
  | apart
  | one_stream  // each write comes after the last
  | one_file    // a save replaces what's there

// Unlike `io.is_same_file`, this also knows a file that's yet to be made.
fn overlap(first: Path, second: Path) -> Overlap {
  claim if fails { fails Failure.write_failed(_) }

  {
    match (io.stat(first), io.stat(second)) {
      (some(found), some(other)) if found.is_same_file(other) => {
        is_stream = found.kind is not :file or (is_descriptor(first) and is_descriptor(second))
        if is_stream { :one_stream } else { :one_file }
      }
      (none, none) if io.is_within(first, second) and io.is_within(second, first) => :one_file
      else => :apart
    }
  } catch e {
    // No file can be at such a path, which its own write will report.
    if e.reason is :not_folder { return :apart }
    fail write_failure(e)
  }
}

// Whether saving the parameter file would replace the residuals.
fn outputs_clash(residuals: cli.File?, out: cli.File) -> Bool {
  claim if fails { fails Failure.write_failed(_) }

  file = residuals else return false
  if is_standard_output(file) and is_standard_output(out) { return false }
  overlap(file.path(), out.path()) is :one_file
}

fn refuse_to_replace_report(out: cli.File?, option: Str) {
  if out is some(file) and replaces_report(file) {
    fail Failure.bad_input("{option} would replace the file that standard output goes to")
  }
}

fn replaces_report(file: cli.File) -> Bool {
  not is_standard_output(file) and overlap(file.path(), "/dev/stdout") is :one_file
}

// Whether one of fit's outputs joins the report, whatever name it has for standard output.
fn is_printed(file: cli.File) -> Bool {
  is_standard_output(file) or overlap(file.path(), "/dev/stdout") is :one_stream
}

// Whether both go to one stream that has to be opened, such as a named pipe.
fn share_a_stream(residuals: cli.File, out: cli.File) -> Bool {
  not is_printed(residuals) and overlap(residuals.path(), out.path()) is :one_stream
}

// Replaces the file all at once, or prints the text if there's no file.
fn write(text: Str, out: cli.File?) {
  claim before io.save_or_print(path, _) { out is some(file) and path == file.path() }
  claim before io.write_stdout(bytes) { bytes == text.bytes }
  claim before io.write_stdout(_) {
    if out is some(file) { is_standard_output(file) }
  }

  claim if succeeds { io.save_or_print returned _ or io.write_stdout returned _ }
  claim if fails { fails Failure.write_failed(_) }

  // `save_or_print` can print too, but a closed pipe would then end the run without a message.
  {
    if out is some(file) and not is_standard_output(file) {
      io.save_or_print(file.path(), add => add(text))
    } else {
      io.write_stdout(text)
    }
  } catch e {
    fail write_failure(e)
  }
}

fn print(text: Str) {
  claim before write(given, out) { given == text and out is none }
  claim if succeeds { write returned _ }

  write(text, none)
}

// Writes one of fit's outputs. If its stream leads to the report's file, it's printed, since after
// `> job 2> job` the other stream would start from the top.
fn save(text: Str, file: cli.File) {
  claim before write(given, out) {
    given == text and (out == file or (out is none and is_printed(file) returned true))
  }

  claim if succeeds { write returned _ }

  write(text, if is_printed(file) { none } else { file })
}

fn warning_about(record: Parameters) -> Text? {
  warning = try report.large_rotation_warning(record)
  "datumfit: warning: {warning}"
}

// After `> job 2> job`, standard error would write over the top of the report.
fn warn_below_report(record: Parameters) {
  warning = warning_about(record) else return
  shares_file = {
    io.stat("/dev/stdout") is some(printed)
      and printed.kind is :file
      and io.stat("/dev/stderr") is some(logged)
      and logged.is_same_file(printed)
  } catch e {
    fail write_failure(e)
  }

  if shares_file { print("{warning}\n") } else { io.print_error(warning) }
}

fn both_outputs(outcome: Outcome) -> Text {
  claim result.bytes
    == residual_file.encode(outcome).bytes + parameter_file.encode(outcome.fitted.record).bytes

  residual_file.encode(outcome) + parameter_file.encode(outcome.fitted.record)
}

fn save_outputs(outcome: Outcome, options: FitOptions) {
  // --residuals gets the residuals, and once they're saved, --out gets the record. A stream that
  // they share gets both.
  claim before save(text, file) {
    (file == options.residuals and text == residual_file.encode(outcome))
      or (file == options.out
        and text == parameter_file.encode(outcome.fitted.record)
        and has_saved_residuals(outcome, options))
      or (file == options.residuals
        and text == both_outputs(outcome)
        and share_a_stream(file, options.out) returned true)
  }

  // If it succeeds, it has written the record, and the residuals if they were asked for.
  claim if succeeds {
    (save(parameter_file.encode(outcome.fitted.record), options.out) returned _
        and has_saved_residuals(outcome, options))
      or (options.residuals is some(file) and save(both_outputs(outcome), file) returned _)
  }

  claim if fails { fails Failure.write_failed(_) }
  claim never uses write except [save, print]

  // A pipe's reader may leave as soon as it's closed, so one write has to carry both.
  if options.residuals is some(file) and share_a_stream(file, options.out) {
    warn_below_report(outcome.fitted.record)
    save(both_outputs(outcome), file)
    return
  }

  if options.residuals is some(file) { save(residual_file.encode(outcome), file) }
  warn_below_report(outcome.fitted.record)

  // Some names only turn out to be one file once it exists, such as a link to a new file.
  if outputs_clash(options.residuals, options.out) { fail Failure.write_failed(clash_message) }
  save(parameter_file.encode(outcome.fitted.record), options.out)
}

spec fn has_saved_residuals(outcome: Outcome, options: FitOptions) -> Bool {
  options.residuals is not some(file) or save(residual_file.encode(outcome), file) returned _
}

// The inputs get the blame exactly if one couldn't be read or would have been overwritten, if
// --check or --reject was misused, or if an output was found to clash with the report or the other
// output before the fit.
spec fn is_input_at_fault() -> Bool {
  read_stations failed _
    or read_parameters failed _
    or read_plan failed _
    or io.is_same_file returned true
    or replaces_report returned true
    or (outputs_clash returned true and leave_out.fit_the_rest never called)
}

spec fn was_read(file: cli.File, positions: Stations) -> Bool {
  any read_stations(from) returned found { from == file and identical(found, positions) }
}

fn run_fit(source_file: cli.File, target_file: cli.File, options: FitOptions) {
  // The first file is the source, and the second is the target.
  claim before match_by_id(source, target) {
    was_read(source_file, source) and was_read(target_file, target)
  }

  // The fit gets just the matched stations, and the user's options. By then the unmatched ids have
  // been listed, so they are even if it's refused.
  claim before leave_out.fit_the_rest(pairs, plan, convention, threshold) {
    convention == options.convention
      and threshold == options.threshold
      and any read_plan(given, shared) returned wanted {
        given == options and identical(shared, pairs[..]) and identical(wanted, plan)
      }
      and any match_by_id(_, _) returned matching {
        identical(pairs, matching.pairs) and print(report.of_matching(matching)) returned _
      }
  }

  // Nothing is printed, and so nothing is saved, until both outputs are known to spare the report.
  claim before print(_) {
    replaces_report(options.out) returned false
      and (options.residuals is not some(file) or replaces_report(file) returned false)
  }

  // No file is written until that fit's report has been printed.
  claim before save_outputs(saved, given) {
    given == options and any leave_out.fit_the_rest(_, plan) returned found {
      saved == found and print(report.of_outcome(found, plan.rejects, options.threshold)) returned _
    }
  }

  // Apart from that, it writes nothing but the report and a warning, with --residuals or without.
  claim before print(text) {
    any match_by_id(_, _) returned matching { text == report.of_matching(matching) }
      or any leave_out.fit_the_rest(_, plan) returned found {
        text == report.of_outcome(found, plan.rejects, options.threshold)
          or (warning_about(found.fitted.record) is some(warning) and text == "{warning}\n")
      }
  }

  claim if succeeds { save_outputs returned _ }
  claim (fails Failure.bad_input(_)) == is_input_at_fault()
  claim leave_out.fit_the_rest.calls.size <= 1
  claim never uses files except [files.read, write]
  claim never uses write except [print, save_outputs]

  matched = match_by_id(read_stations(source_file), read_stations(target_file))
  plan = read_plan(options, matched.pairs)
  refuse_to_overwrite(source_file, options.out)
  refuse_to_overwrite(target_file, options.out)
  refuse_to_overwrite(source_file, options.residuals, "--residuals")
  refuse_to_overwrite(target_file, options.residuals, "--residuals")
  refuse_to_replace_report(options.out, "--out")
  refuse_to_replace_report(options.residuals, "--residuals")
  if outputs_clash(options.residuals, options.out) { fail Failure.bad_input(clash_message) }

  // This comes before the fit, since mistyped ids are the likeliest reason for too few stations.
  print(report.of_matching(matched))
  outcome = leave_out.fit_the_rest(
    matched.pairs, plan, options.convention, options.threshold,
  ) catch refusal {
    fail Failure.refused(report.of_refusal(refusal, has_checks: not plan.checked.is_empty()))
  }

  print(report.of_outcome(outcome, plan.rejects, options.threshold))
  save_outputs(outcome, options)
}

fn run_apply(parameters_file: cli.File, stations_file: cli.File, options: ApplyOptions) {
  // It writes the second file's stations, moved by the first file's record.
  claim before write(text, out) {
    out == options.out and any read_parameters(first) returned given {
      first == parameters_file and any read_stations(second) returned positions {
        second == stations_file
          and text == coordinate_file.encode(Transform.of(given).apply_to_all(positions))
      }
    }
  }

  claim if succeeds { write returned _ }

  record = read_parameters(parameters_file)
  source = read_stations(stations_file)
  refuse_to_overwrite(parameters_file, options.out)
  refuse_to_overwrite(stations_file, options.out)
  target = Transform.of(record).apply_to_all(source) catch e {
    fail Failure.refused("station {e.id} would be moved beyond the largest coordinate")
  }

  if warning_about(record) is some(warning) { io.print_error(warning) }
  write(coordinate_file.encode(target), options.out)
}

fn run_convert(file: cli.File, options: ConvertOptions) {
  // It writes the file's record, in the convention that was asked for.
  claim before write(text, out) {
    out == options.out and any read_parameters(from) returned given {
      from == file and text == parameter_file.encode(given.in_convention(options.to))
    }
  }

  claim if succeeds { write returned _ }

  record = read_parameters(file)
  refuse_to_overwrite(file, options.out)
  write(parameter_file.encode(record.in_convention(options.to)), options.out)
}

fn run(command: Command) {
  // Each command gets its own files, in the order that they were given.
  claim before run_fit(first, second, given) { command == :fit(first, second, given) }
  claim before run_apply(first, second, given) { command == :apply(first, second, given) }
  claim before run_convert(first, given) { command == :convert(first, given) }
  claim if succeeds {
    run_fit returned _ or run_apply returned _ or run_convert returned _
  }

  claim (fails Failure.bad_input(_)) == is_input_at_fault()
  claim never uses write except [run_fit, run_apply, run_convert]

  match command {
    :fit(source_file, target_file, options) => run_fit(source_file, target_file, options)
    :apply(parameters_file, stations_file, options) =>
      run_apply(parameters_file, stations_file, options)
    :convert(file, options) => run_convert(file, options)
  }
}

// `cli` says that every List can be repeated, but --reject can't.
fn help_line(line: Str) -> Text {
  if line.starts_with("  --reject ") { line.trim_suffix(" (can be repeated)") } else { line }
}

fn main() -> u8 {
  claim before run(given) { cli.read<Command> returned given }
  claim if run failed _ { result != 0 }
  claim if run failed :refused(_) { result == 1 }
  claim if run failed :bad_input(_) { result == 2 }
  claim if run failed :write_failed(_) { result == 3 }
  claim run called or cli.read<Command> failed _

  command = cli.read<Command>("datumfit", reject_repeats: true, prints_help: false) catch e {
    if e.reason is not :help { return cli.report(e) }

    // `cli` could print the help, but wouldn't exit with 3 if it was lost.
    help = e.help.map(line => "{help_line("{line}")}\n").join("")
    print(help) catch cause { return report_failure(cause) }
    return 0
  }

  run(command) catch cause { return report_failure(cause) }
  0
}
