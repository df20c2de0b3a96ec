// What the user may type. The comments on the commands and the options are the text of --help.
import cli
import ./datum/parameters { Convention }
import ./failure { Failure }
import ./fitting/residuals { Distance }

// Fits, applies and converts seven-parameter datum transformations.
pub type Command =
  // fit the parameters that take the source's stations to the target's
  | fit(source: cli.File, target: cli.File, FitOptions)
  // move the stations of a coordinate file to the target datum
  | apply(parameters: cli.File, coordinates: cli.File, ApplyOptions)
  // rewrite a parameter file in another convention
  | convert(parameters: cli.File, ConvertOptions)

pub type Threshold = Distance where it >= 0

pub data FitOptions {
  convention: Convention,       // the convention of the rotations
  out: cli.File,                // the parameter file to write
  threshold: Threshold = 0.05,  // flag the residuals that are longer than this
  check: List<cli.AnyText>,     // keep this station out of the fit, and report its residual
  reject: FlagUses,             // leave out one station at a time, until none is flagged
  residuals: cli.File?,         // save the residuals in this file, as CSV
}

pub data ApplyOptions {
  out: cli.File?,  // the coordinate file to write, in place of standard output
}

pub data ConvertOptions {
  to: Convention,  // the convention to write
  out: cli.File?,  // the parameter file to write, in place of standard output
}

pub Command is cli.Cli

FitOptions is cli.Cli {
  convention as "--convention"
  out as "-o --out FILE"
  threshold as "--threshold METRES"
  check as "--check ID"
  residuals as "--residuals FILE"
}

ApplyOptions is cli.Cli { out as "-o --out FILE" }
ConvertOptions is cli.Cli { to as "--to", out as "-o --out FILE" }

// `cli` lets a Bool be repeated, even with `reject_repeats`, but --reject mustn't be. So that flag
// is a list with an item for each use. The functions below make it act as a plain flag.
pub type FlagUses = List<Bool>

pub fn FitOptions.rejects(self) -> Bool {
  claim fails == (@reject.size > 1)
  claim if succeeds { result == (@reject.size == 1) }

  if @reject.size > 1 {
    fail Failure.bad_input("--reject was given twice (see --help)")
  }

  not @reject.is_empty()
}

pub fn help_text(request: cli.Error) -> Text {
  request.help.map(line => "{help_line("{line}")}\n").join("")
}

// `cli` says that every list can be repeated.
fn help_line(line: Str) -> Text {
  if line.starts_with("  --reject ") { line.trim_suffix(" (can be repeated)") } else { line }
}
