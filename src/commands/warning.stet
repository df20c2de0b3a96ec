// Warns of a large rotation, for `fit` and `apply`.
import io
import ../datum/parameters { Parameters }
import ../files/destination { is_standard_error_in_output_file }
import ../files/output { print }
import ../formats/report

pub fn warning_about(record: Parameters) -> Text? {
  warning = try report.large_rotation_warning(record)
  "datumfit: warning: {warning}"
}

pub fn warn(record: Parameters) {
  if warning_about(record) is some(warning) { io.print_error(warning) }
}

// After `> job 2> job`, standard error would write over the top of the report.
pub fn warn_below_report(record: Parameters) {
  warning = warning_about(record) else return
  if is_standard_error_in_output_file() { print("{warning}\n") } else { io.print_error(warning) }
}
