import vectors { vec3 }
import ../datum/parameters { Parameters, Rotation, Shift }
import ../datum/stations { Stations }
import ../fitting/fit { Fit }
import ./coordinate_file
import ./report
import ./sample_residuals { DrawnRow, residual_named }

fn outcome_of(
  fitted: [Residual],
  rejected: [Residual],
  checks: [Residual],
  rejects: Bool = true,
) -> Outcome {
  record = Parameters {
    convention: :position_vector,
    shift: Shift { x: 0, y: 0, z: 0 },
    rotation: Rotation { x: 0, y: 0, z: 0 },
    scale: 0,
  }

  Outcome {
    fitted: Fit { record, residuals: fitted, rms: 0 },
    was_rejection_asked: rejects or not rejected.is_empty(),
    rejected,
    checks,
    check_rms: if checks.is_empty() { none } else { 0 },
  }
}

test "the fitted stations come first, then the rejected ones and the checks, each in its order" {
  outcome = outcome_of(
    [residual_named("Z"), residual_named("B", is_outlier: true)],
    [residual_named("Y", is_outlier: true), residual_named("C")],
    [residual_named("X"), residual_named("A", is_outlier: true)],
  )
  expect encode(outcome) == """
    id,use,dx,dy,dz,length,outlier
    Z,fit,0.0030,-0.0040,0.0000,0.0050,no
    B,fit,0.0030,-0.0040,0.0000,0.0050,yes
    Y,rejected,0.0030,-0.0040,0.0000,0.0050,yes
    C,rejected,0.0030,-0.0040,0.0000,0.0050,no
    X,check,0.0030,-0.0040,0.0000,0.0050,no
    A,check,0.0030,-0.0040,0.0000,0.0050,yes

    """
}

test "an id is quoted as it is in a coordinate file" {
  id = each("Beacon Hill", "Mill, north", `6" pin`, `"`, "=A1", "-N", "007", "Ås", "\u{feff}A")
  var positions = Stations()
  positions[id] = vec3(0.0, 0.0, 0.0)
  quoted = copy coordinate_file.encode(positions).lines()[1].cut_text(",0.000000").0
  expect encode(outcome_of([residual_named(id)], [], [])).lines()[1]
    == "{quoted},fit,0.0030,-0.0040,0.0000,0.0050,no"
}

// Copies the rows out of a printed report, as a person would.
fn copied_from(printed: Str) -> List<List<Text>> {
  var rows = List<List<Text>>(), use = ""
  for line in printed.lines() {
    match line.cut(' ').0 {
      "Residuals" => use = "fit"
      "Rejected" => use = "rejected"
      "Check" => use = "check"
      "" | "id" | "RMS" | "Outliers" => {}
      else => if not use.is_empty() { rows.push(copied_row(line, use)) }
    }
  }

  rows
}

fn copied_row(line: Str, use: Str) -> List<Text> {
  words = line.trim_suffix("  OUTLIER").words().map(word => Text(word))
  var cells: List<Text> = [words[..words.size - 4].join(" "), use]
  cells.extend(words.last_items(4))
  cells.push(if line.ends_with("  OUTLIER") { "yes" } else { "no" })
  cells
}

test "the file reads back as the rows of the printed report" (
  first: DrawnRow,
  others: List<DrawnRow>,
  rejected: List<DrawnRow>,
  checks: List<DrawnRow>,
  rejects: Bool,
) {
  outcome = outcome_of(
    [first.residual()] + others.map(row => row.residual()),
    rejected.map(row => row.residual()),
    checks.map(row => row.residual()),
    rejects,
  )
  expect csv.rows(encode(outcome), ',')[1..] == copied_from(report.of_outcome(outcome, 0.05))
}
