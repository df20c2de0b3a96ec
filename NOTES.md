# Notes

## Rules that must always hold
1. Converting my parameters to the other convention and back gives exactly the record that I started with. Converting never changes where they move a station, and each convention turns the way that its published definition does.
2. A parameter file that was written reads back as the identical record.
3. Every line below the header of a coordinate file is a station that gets read, or is a blank row, or the whole file is refused.
4. Only stations whose ids are in both files enter the fit, and every other id is listed. In a successful fit's report, every id that's in both files is in exactly one table.
5. I never get parameters from fewer than three stations, or from stations that are all on one line, even a line of a metre or more whose coordinates are rounded to the centimetre. Only the stations that stay in the fit count. Stations that aren't on a line are never refused as being on one, and the order that they're listed in makes no difference to that.
6. The parameters are the least-squares fit, and the residuals are what I get by applying the written file. A station is flagged exactly when its residual is past the threshold.
7. A station that's left out has no pull on the result. The parameter file is, byte for byte, what I'd get by deleting the check and rejected stations from both files, and fitting without `--check` and `--reject`.
8. With `--reject`, I never get parameters from a fit that has a flagged station in it. It never rejects a station while the longest residual belongs to one that the fit can't do without.
9. The saved residuals have exactly the stations, numbers and flags of the report's tables. When a fit succeeds, its report and its parameter file are the same with or without `--residuals`.
10. A run never overwrites one of its inputs, or leaves half a file. When `fit` exits with 0, its report, residuals and parameters have each arrived whole, and none has replaced another.

## Other rules

### The command line
- An option that's given twice is refused, apart from `--check` with different ids.
- The id after `--check` is the next argument, even if it starts with a dash. Of several bad ids, only one is named.

### Coordinate files
- Ids are compared exactly, apart from the spaces around them, so `a` isn't `A` and `01` isn't `1`. That goes for the id after `--check` too.
- A coordinate file is refused whole if an id is empty, is repeated or has a control character, or if a coordinate is beyond ±10⁹ m, where a float would lose its micrometres. `apply` refuses to move a station beyond that, and rounds to the micrometre.
- Lines end in LF or CR LF. A lone CR refuses the file, and inside quotes it counts as a line break.
- Column names may be in any case. A row with nothing but spaces and commas is skipped, even above the header. Any other row needs as many cells as the header. Other columns are ignored, even if they share a name, and `apply` doesn't copy them.

### Parameter files
- A parameter file is refused, and never rounded, if it has an unknown field, a shift with more than six decimals, a fractional rotation or scale, a rotation beyond ±180° about any one axis, or a scale factor of 0 or less.
- Converting to the convention that a record already has gives the same record.

### The fit and its report
- All stations have the same weight, and the errors are taken to be in the target. So swapping the files gives nearly the inverse transformation, but not exactly.
- The shifts are fitted after the rotations and the scale have been rounded, and make up for that rounding.
- The threshold can have up to four decimals.
- A rejected station is marked `OUTLIER` by its residual from the final fit, so it may have no mark.
- In each table of residuals, an id that's wider than 40 columns pushes its own numbers to the right, and doesn't widen the other rows.

### Refusals
- A refused fit still lists the unmatched ids. If the first fit is refused, `--reject` doesn't change that.
- A refusal for too few stations or for one line says that check stations weren't counted, if there are any.
- The two stations at the ends of a line are found by going from the station that's farthest from the earth's centre to the one that's farthest from it, and on to the one that's farthest from that. A tie is settled by the coordinates. Distances are worked out in floating point, so a station that's exactly at the limit may count as on the line or off it.
- A refusal for one line names the ends in the source file's order, and rounds half a metre up. Of stations in the fit that share an end's position, it names the first in the source file. So if they're all at one point, it says "from A to A, 0 m apart". If both files have a line, it describes the source's.

### Outputs
- An output replaces an existing file. A pipe, a device or a name for an open descriptor replaces nothing, so it may be where the report or the other output goes. Such names are `/dev/stdout`, `/dev/stderr`, `/proc/self/fd/1` and the like, and links to them. A pipe that takes both outputs is only opened once, so its reader gets both.
- If an output's stream leads to the same place as standard output, `fit` prints that output after the report. It prints its warning in its turn if standard error goes to the report's file, even after `> job 2> job`.
- If both options would replace the report's file, the message names `--out`. If they only turn out to name one file once the residuals have been saved, as with a link to a file that didn't exist, those are kept and the exit code is 3.
- Any command whose printing is cut off, as by `| head`, says so and exits with 3, even with `--help` or `--out /dev/stdout`.
