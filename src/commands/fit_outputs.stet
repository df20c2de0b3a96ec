// Gets fit's residuals and parameters to their destinations, so that neither replaces the other or
// the report.
import cli
import ../command_line { FitOptions }
import ../failure { Failure }
import ../files/destination { Destination, overlap }
import ../files/output { write }
import ../fitting/leave_out { Outcome }
import ../formats/parameter_file
import ../formats/residual_file
import ./warning { warn_below_report, warning_about }

const clash_message = "--out and --residuals name the same file, so it can't write both"

// Refuses outputs that would replace the report's file, or each other.
pub fn refuse_clashes(options: FitOptions) {
  out = Destination.of(options.out)
  refuse_to_replace_report(out, "--out")
  residuals = Destination.of(options.residuals else return)
  refuse_to_replace_report(residuals, "--residuals")
  if overlap(residuals, out) is :one_file { fail Failure.bad_input(clash_message) }
}

fn refuse_to_replace_report(to: Destination, option: Str) {
  if overlap(to, :standard_output) is :one_file {
    fail Failure.bad_input("{option} would replace the file that standard output goes to")
  }
}

pub spec fn spares_report(option: cli.File?) -> Bool {
  option is none
    or overlap(Destination.of(option), :standard_output) returned :apart
    or overlap(Destination.of(option), :standard_output) returned :one_stream
}

// How the residuals and the parameters get to their destinations.
type Route =
  | parameters_only(Destination)
  | in_turn(residuals: Destination, parameters: Destination)
  // A pipe's reader may leave as soon as it's closed, so one write has to carry both.
  | together(Destination)

fn route(options: FitOptions) -> Route {
  out = beside_report(options.out)
  residuals = beside_report(options.residuals else return :parameters_only(out))
  if residuals is :named(_) and overlap(residuals, out) is :one_stream {
    :together(residuals)
  } else {
    :in_turn(residuals, out)
  }
}

// An output whose stream leads to the report is printed, whatever its name. After `> job 2> job`,
// the other stream would start from the top.
fn beside_report(file: cli.File) -> Destination {
  to = Destination.of(file)
  if overlap(to, :standard_output) is :one_stream { :standard_output } else { to }
}

pub fn write_outputs(outcome: Outcome, options: FitOptions) {
  // --residuals gets the residuals, and once they're written, --out gets the record. A stream that
  // they share gets both. Apart from those, it only prints the warning.
  claim before write(text, to) {
    (text == residual_file.encode(outcome) and leads_to(options.residuals, to))
      or (text == parameter_file.encode(outcome.fitted.record)
        and leads_to(options.out, to)
        and has_written_residuals(outcome, options))
      or (text == both_outputs(outcome)
        and leads_to(options.residuals, to)
        and is_shared(to, options))
      or (to is :standard_output
        and warning_about(outcome.fitted.record) is some(warning)
        and text == "{warning}\n")
  }

  // If it succeeds, it has written the record, and the residuals if they were asked for.
  claim if succeeds {
    (was_written(parameter_file.encode(outcome.fitted.record), options.out)
        and has_written_residuals(outcome, options))
      or was_written(both_outputs(outcome), options.residuals)
  }

  claim if fails { fails Failure.write_failed(_) }

  record = outcome.fitted.record
  match route(options) {
    :parameters_only(out) => {
      warn_below_report(record)
      write(parameter_file.encode(record), out)
    }
    :in_turn(residuals, out) => {
      write(residual_file.encode(outcome), residuals)
      warn_below_report(record)

      // Some names only turn out to be one file once it exists, such as a link to a new file.
      if overlap(residuals, out) is :one_file { fail Failure.write_failed(clash_message) }
      write(parameter_file.encode(record), out)
    }
    :together(stream) => {
      warn_below_report(record)
      write(both_outputs(outcome), stream)
    }
  }
}

fn both_outputs(outcome: Outcome) -> Text {
  claim result.bytes
    == residual_file.encode(outcome).bytes + parameter_file.encode(outcome.fitted.record).bytes

  residual_file.encode(outcome) + parameter_file.encode(outcome.fitted.record)
}

// The option names this destination, or was found to lead to standard output.
spec fn leads_to(option: cli.File?, to: Destination) -> Bool {
  option is not none
    and (to == Destination.of(option)
      or (to is :standard_output and overlap(Destination.of(option), to) returned :one_stream))
}

spec fn is_shared(stream: Destination, options: FitOptions) -> Bool {
  stream is :named(_) and any overlap(first, second) returned found {
    first == stream and leads_to(options.out, second) and found is :one_stream
  }
}

spec fn was_written(text: Str, option: cli.File?) -> Bool {
  any write(given, to) returned _ { given == text and leads_to(option, to) }
}

spec fn has_written_residuals(outcome: Outcome, options: FitOptions) -> Bool {
  options.residuals is none or was_written(residual_file.encode(outcome), options.residuals)
}
