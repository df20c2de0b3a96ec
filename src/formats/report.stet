// What the commands print for people to read.
pub module

import unicode
import ../datum/parameters { Parameters }
import ../datum/transform { small_angle_error }
import ../fitting/fit { Fit }
import ../fitting/leave_out { Outcome }
import ../fitting/line { Line }
import ../fitting/matching { Matching }
import ../fitting/refusal { Refusal }
import ../fitting/residuals { Distance, Residual }

type Arcseconds = Decimal(6)
type PartsPerMillion = Decimal(3)

pub fn of_matching(matched: Matching) -> Text {
  // Every unmatched id is listed, under its own file's heading.
  claim result.bytes
    == "Stations in both files: {matched.pairs.size}\n".bytes
      + "Only in the source file: {matched.only_in_source.size}\n".bytes
      + line_for_each(matched.only_in_source)
      + "Only in the target file: {matched.only_in_target.size}\n".bytes
      + line_for_each(matched.only_in_target)

  "Stations in both files: {matched.pairs.size}\n"
    + id_list("Only in the source file", matched.only_in_source)
    + id_list("Only in the target file", matched.only_in_target)
}

spec fn line_for_each(ids: [Text]) -> [u8] { ids.flat_map(id => "  {id}\n".bytes) }

// An id may have spaces or commas in it, so each gets a line.
fn id_list(title: Str, ids: [Text]) -> Text {
  claim result.bytes == "{title}: {ids.size}\n".bytes + line_for_each(ids)

  var text = "{title}: {ids.size}\n"
  for id in ids { text.add("  {id}\n") }
  text
}

pub fn of_outcome(outcome: Outcome, threshold: Distance) -> Text {
  var text = of_fit(outcome.fitted, threshold)
  if outcome.was_rejection_asked { text.add("\nRejected stations: {outcome.rejected.size}\n") }
  if not outcome.rejected.is_empty() { text.add(residual_table(outcome.rejected)) }

  if outcome.check_rms is some(rms) {
    text.add("\nCheck stations: {outcome.checks.size}\n")
    text.add(residual_table(outcome.checks))
    text.add("RMS of the check stations: {rms} m\n")
  }

  text
}

fn of_fit(fitted: Fit, threshold: Distance) -> Text {
  outlier_count = fitted.residuals.count(residual => residual.is_outlier)
  "\nParameters, in the {fitted.record.convention.label} convention:\n"
    + parameter_table(fitted.record)
    + "\nResiduals in metres, as target minus transformed source:\n"
    + residual_table(fitted.residuals)
    + "\nRMS residual: {fitted.rms} m\n"
    + "Outliers past {threshold} m: {outlier_count}\n"
}

pub fn of_refusal(refusal: Refusal, has_checks: Bool) -> Text {
  uncounted = if has_checks { " (check stations weren't counted)" } else { "" }
  match refusal {
    :too_few_stations => "the fit needs at least 3 stations that are in both files{uncounted}"
    :source_on_one_line(line) => of_line(line, "source") + uncounted
    :target_on_one_line(line) => of_line(line, "target") + uncounted
    :out_of_range =>
      "the two files are so unlike that a parameter file can't hold their scale or shift"
    :residual_too_long => "a station that was left out has a residual that's too long to report"
    :too_many_outliers => "there are too many outliers to reject, "
      + "so try a larger --threshold, or a run without --reject"
    :worst_is_needed(id) => "{id} has the longest residual, but the fit can't do without it, "
      + "so look into its coordinates, or add stations near it"
  }
}

fn of_line(line: Line, file: Str) -> Text {
  "the shared stations are all on one line in the {file} file, "
    + "from {line.from} to {line.to}, {line.metres} m apart"
}

// Returns none unless other software may get coordinates that differ by a millimetre or more.
pub fn large_rotation_warning(record: Parameters) -> Text? {
  metres = small_angle_error(record)
  if metres < 0.001 { return none }
  "the rotation is large, so software that uses the small-angle formula "
    + "may differ by up to {metres.to_fixed(4)} m"
}

// Uses the units that parameters are published in, with every digit that the record has.
fn parameter_table(record: Parameters) -> Text {
  rows: List<List<Text>> = [
    ["tx", "{record.shift.x}", "m"],
    ["ty", "{record.shift.y}", "m"],
    ["tz", "{record.shift.z}", "m"],
    ["rx", "{Arcseconds.units(record.rotation.x)}", "arcsec"],
    ["ry", "{Arcseconds.units(record.rotation.y)}", "arcsec"],
    ["rz", "{Arcseconds.units(record.rotation.z)}", "arcsec"],
    ["scale", "{PartsPerMillion.units(record.scale)}", "ppm"],
  ]
  unicode.format_table(rows, [:left, :right])
}

// A wider id sticks out of its column. Otherwise one such id would be paid for in every row.
const max_id_column_width = 40

fn residual_table(residuals: [Residual]) -> Text {
  var id_width = "id".size
  var rows: List<List<Text>> = [["dx", "dy", "dz", "length"]]
  for residual in residuals {
    width = unicode.display_width(residual.id)
    if width <= max_id_column_width { id_width = max(id_width, width) }
    var row: List<Text> = ["{residual.x}", "{residual.y}", "{residual.z}", "{residual.length}"]
    if residual.is_outlier { row.push("OUTLIER") }
    rows.push(row)
  }

  var text = ""
  for i, numbers in unicode.format_table(rows, [:right, :right, :right, :right]).lines() {
    id: Str = if i == 0 { "id" } else { residuals[i - 1].id }
    text.add("{unicode.pad_end(id, id_width)}  {numbers}\n")
  }

  text
}
