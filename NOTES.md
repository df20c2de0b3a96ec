# Notes

## Open questions
None.

## Rules that must always hold
1. Converting my parameters to the other convention and back gives exactly the record that I started with.
2. Converting my parameters never changes where they move a station, and each convention turns the way that its published definition does.
3. Only stations whose ids are in both files enter the fit, and every other id is listed.
4. I never get parameters from fewer than three stations, or from stations that are all on one line, even a line of a metre or more whose coordinates are rounded to the centimetre. Only the stations that stay in the fit count. Stations that aren't on a line are never refused as being on one, and the order that they're listed in makes no difference to that.
5. A parameter file that was written reads back as the identical record.
6. The parameters are the least-squares fit, and the residuals are what I get by applying the written file. A station is flagged exactly when its residual is past the threshold.
7. A run never overwrites one of its inputs, or leaves half a file.
8. Every line below the header of a coordinate file is a station that gets read, or is a blank row, or the whole file is refused.
9. A station that's left out has no pull on the result. The parameter file is, byte for byte, what I'd get by deleting the check and rejected stations from both files, and fitting without `--check` and `--reject`.
10. With `--reject`, I never get parameters from a fit that has a flagged station in it.
11. In a successful fit's report, every id that's in both files is in exactly one table.
12. The saved residuals have exactly the stations, numbers and flags of the report's tables.
13. When a fit succeeds, its report and its parameter file are the same with or without `--residuals`.
14. `--reject` never rejects a station while the longest residual belongs to one that the fit can't do without.
15. When `fit` exits with 0, its report, residuals and parameters have each arrived whole, and none has replaced another.

## Other rules
- Ids are compared exactly, apart from the spaces around them, so `a` isn't `A` and `01` isn't `1`.
- A coordinate file is refused whole if an id is empty, is repeated or has a control character, or if a coordinate is beyond ±10⁹ m, where a float would lose its micrometres. `apply` refuses to move a station beyond that.
- Lines end in LF or CR LF. A lone CR refuses the file, and inside quotes it counts as a line break.
- Column names may be in any case. A row with nothing but spaces and commas is skipped, even above the header. Any other row needs as many cells as the header. Other columns are ignored, even if they share a name, and `apply` doesn't copy them.
- `apply` keeps the stations' order, and rounds to the micrometre.
- A parameter file is refused, and never rounded, if it has an unknown field, a shift with more than six decimals, a fractional rotation or scale, a rotation beyond ±180° about any one axis, or a scale factor of 0 or less.
- The three rotations are one rotation vector, applied in full. The small-angle formula isn't offered.
- Converting to the convention that a record already has gives the same record.
- All stations have the same weight, and the errors are taken to be in the target. So swapping the files gives nearly the inverse transformation, but not exactly.
- Without `--reject`, a flagged station stays in the fit, so a large blunder spreads. With MILL another metre out, all seven stations in examples/ are flagged, though MILL's residual is by far the longest.
- The shifts are fitted after the rotations and the scale have been rounded, and make up for that rounding.
- Residuals are rounded to 0.1 mm before they're compared with the threshold, which can have up to four decimals.
- The id after `--check` is the next argument, even if it starts with a dash. The spaces around it are ignored, as they are in a file. Of several bad ids, only one is named.
- A refusal for too few stations or for one line says that check stations weren't counted, if there are any.
- If a check or rejected station's residual is too long to print, which is beyond about 9 × 10¹⁴ m, the run is refused with exit code 1. The owner has settled that.
- The fit can't do without a station if its trial would be refused for any reason, including a scale or shift that a record can't hold.
- A rejected station is marked `OUTLIER` by its residual from the final fit, so it may have no mark. It still doesn't come back.
- In each table of residuals, an id that's wider than 40 columns pushes its own numbers to the right, and doesn't widen the other rows.
- The two stations at the ends of a line are found by going from the station that's farthest from the earth's centre to the one that's farthest from it, and on to the one that's farthest from that. A tie is settled by the coordinates. Distances are worked out in floating point, so a station that's exactly at the limit may count as on the line or off it.
- Stations on one line in either file are refused. So is a fit whose scale or shift a record can't hold.
- A refusal for one line names the ends in the source file's order, and rounds half a metre up. Of stations in the fit that share an end's position, it names the first in the source file. So if they're all at one point, it says "from A to A, 0 m apart". If both files have a line, it describes the source's.
- A refused fit still lists the unmatched ids.
- If the report can't be printed in full, as when `| head` cuts off a long one, neither the residuals nor the parameter file is written. Any command whose printing is cut off says so, and exits with 3, even with `--help` or `--out /dev/stdout`.
- `--residuals` can't name an input, under any path or link, because of rule 7. That's exit code 2, as it is for `--out`.
- `--residuals` and `--out` may both name one stream, pipe or device, under any names. It gets the residuals and then the parameters. A pipe is only opened once, so its reader gets both.
- A name for a stream is one for an open descriptor, such as `/dev/stdout`, `/dev/stderr`, `/proc/self/fd/1` or a link to one. If that stream leads to the same place as standard output, `fit` prints the output after the report.
- The two options can't name the same file. That's exit code 2, and nothing is saved. If it only shows once the residuals have been saved, as with a link to a file that didn't exist, they're kept and the exit code is 3.
- If both options would replace the file that standard output goes to, the message names `--out`.
- If standard error goes to the same file as standard output, `fit` prints its warning there in its turn, even after `> job 2> job`.
- If the parameter file can't be written, the new residuals stay saved.
- `--out` replaces an existing file. An option that's given twice is refused, apart from `--check` with different ids.
