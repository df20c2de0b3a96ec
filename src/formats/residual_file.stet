// Writes the report's tables of residuals as one CSV file.
pub module

import csv
import ../fitting/leave_out { Outcome }
import ../fitting/residuals { Residual }

pub fn encode(outcome: Outcome) -> Text {
  // Below the header is a line for each row of each table, in order, and nothing else.
  claim result.bytes
    == csv_row(["id", "use", "dx", "dy", "dz", "length", "outlier"])
      + csv_rows(outcome.fitted.residuals, "fit")
      + csv_rows(outcome.rejected, "rejected")
      + csv_rows(outcome.checks, "check")

  var out = csv.Writer.for_programs(',', line_ending: :lf)
  out.write_row(["id", "use", "dx", "dy", "dz", "length", "outlier"])
  write_table(edit out, outcome.fitted.residuals, "fit")
  write_table(edit out, outcome.rejected, "rejected")
  write_table(edit out, outcome.checks, "check")
  out.take_text()
}

fn write_table(edit out: csv.Writer, residuals: [Residual], use: Str) {
  proved require is_plain(out)
  claim is_plain(out)
  claim out.pending_text() == (old out).pending_text() + csv_rows(residuals, use)

  for residual in residuals {
    out.write_row([
      residual.id,
      use,
      "{residual.x}",
      "{residual.y}",
      "{residual.z}",
      "{residual.length}",
      if residual.is_outlier { "yes" } else { "no" },
    ])
  }
}

// It quotes as a coordinate file does, and ends each line in LF.
spec fn is_plain(out: csv.Writer) -> Bool {
  not out.escapes_formulas() and out.separator_byte() == ',' and out.row_ending() == :lf
}

spec fn csv_row(cells: [Text]) -> [u8] { csv.format_row(cells, cells.size, ',') + "\n".bytes }

spec fn csv_rows(residuals: [Residual], use: Str) -> [u8] {
  residuals.flat_map(row => {
    flag = if row.is_outlier { "yes" } else { "no" }
    csv_row([row.id, use, "{row.x}", "{row.y}", "{row.z}", "{row.length}", flag])
  })
}
