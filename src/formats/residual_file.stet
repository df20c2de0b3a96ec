// Writes the report's tables of residuals as one CSV file.
pub module

import csv
import ../fitting/fit { Residual }
import ../fitting/leave_out { Outcome }

pub fn encode(outcome: Outcome) -> Text {
  var out = csv.Writer.for_programs(',', line_ending: :lf)
  out.write_row(["id", "use", "dx", "dy", "dz", "length", "outlier"])
  write_table(edit out, outcome.fitted.residuals, "fit")
  if outcome.rejected is some(rejected) { write_table(edit out, rejected.residuals, "rejected") }
  if outcome.checks is some(checks) { write_table(edit out, checks.residuals, "check") }
  out.take_text()
}

fn write_table(edit out: csv.Writer, residuals: [Residual], use: Str) {
  for residual in residuals {
    out.write_row([
      residual.id,
      use,
      "{residual.x}",
      "{residual.y}",
      "{residual.z}",
      "{residual.length}",
      if residual.is_outlier { "yes" } else { "no" },
    ])
  }
}
