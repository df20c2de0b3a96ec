// Why a fit can be refused.
pub module

// The ids of the stations at a line's ends, in the source's order, and the distance between them.
pub data Line { from: Text, to: Text, metres: Int }

pub type Refusal =
  | too_few_stations
  | source_on_one_line(Line)
  | target_on_one_line(Line)
  | out_of_range
  | residual_too_long
  | too_many_outliers
  | worst_is_needed(id: Text)

pub fn Refusal.message(self) -> Text {
  match self {
    :too_few_stations => "the fit needs at least 3 stations that are in both files"
    :source_on_one_line(found) => found.message("source")
    :target_on_one_line(found) => found.message("target")
    :out_of_range =>
      "the two files are so unlike that a parameter file can't hold their scale or shift"
    :residual_too_long => "a station that was left out has a residual that's too long to report"
    :too_many_outliers => "there are too many outliers to reject, so try a larger --threshold, or a run without --reject"
    :worst_is_needed(id) => "{id} has the longest residual, but the fit can't do without it, "
      + "so look into its coordinates, or add stations near it"
  }
}

fn Line.message(self, file: Str) -> Text {
  "the shared stations are all on one line in the {file} file, "
    + "from {@from} to {@to}, {@metres} m apart"
}

// Whether it's about the number or the layout of the stations that were given to the fit.
pub fn Refusal.is_about_layout(self) -> Bool {
  self is :too_few_stations | :source_on_one_line(_) | :target_on_one_line(_)
}
