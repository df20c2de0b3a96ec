// Why a fit can be refused. The words for each are in src/formats/report.stet.
pub module

import ./line { Line }

pub type Refusal =
  | too_few_stations
  | source_on_one_line(Line)
  | target_on_one_line(Line)
  | out_of_range
  | residual_too_long
  | too_many_outliers
  | worst_is_needed(id: Text)
