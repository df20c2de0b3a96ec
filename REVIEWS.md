# Reviews

## 2027-01-07, of commit 2d0f892

### What was tried
- 4,500 drawn networks: solid, flat, thin and straight, from under a metre to thousands of kilometres across, with rotations of up to 180°, blunders, odd ids, `--check` and `--reject`. Each fit that succeeded was checked by separate arithmetic for being the least-squares one, and its residuals against the written file. The saved residuals matched the report, and the parameter file matched the one from deleting the left-out stations. Every straight line was refused.
- About 100 odd coordinate and parameter files, and the edges of each option.
- Outputs through links, pipes, devices and redirections, the program piped into itself, 20 runs at once, a write that fails midway, and killed runs.
- A million stations (2 s), 30,000 checks among them (2 s), and 1,000 stations with ten blunders (0.7 s).

That found one bug, and no wrong number.

### Bug: a named pipe for both outputs can lose the parameters, or hang
Input:

    mkfifo pipe
    cat pipe > got &
    tmp/main fit examples/local.csv examples/national.csv --convention position-vector --residuals pipe --out pipe

**The right answer:** `got` has the 8 lines of residuals and then the 10 lines of parameters, and the exit code is 0. NOTES.md says that both options may name "one pipe or device, which gets the residuals and then the parameters".

**What it did:** it depends on timing. In 5 of 340 runs on four cores, `got` had only the residuals:
- Twice the exit code was 0, with no message, so the parameters were lost in a run that reported success.
- Twice it was 3, with `couldn't write the output: pipe: it's closed`.
- Once the program hung, after `cat` had ended.

To see it readily, put `taskset -c 0` before both `cat` and `tmp/main`. Then 42 of 60 runs hung. One more was left for 90 seconds, and was still waiting. With a Python script as the reader, on four cores, 3 of 60 runs hung, and 2 lost the parameters with exit code 0.

### For the owner to decide
These follow the rules as they're written, but could hurt a user.

1. **A coordinate file that's cut off inside its last number is read as whole.** Cut the last 8 bytes off examples/local.csv, and `apply` moves OLD7 to a z of 5545.58 in place of 5009807.77, with exit code 0 and no warning. The only signs are the missing line ending, and a station that's 2,400 km underground. Should either get a warning?
2. **A network just past the limit of a line gives bad parameters with perfect residuals.** Four stations along 1 km, one of them 15 cm off the line, differ by a plain shift and one error of 1 cm. The RMS is 0.0001 m, and the file misplaces a station 100 m from the line by 6.7 m. README.md warns of this, but the run only warns about the small-angle formula. Should it say that the network is thin?
3. **One wild station makes a small site count as a line, even with `--reject`.** Among eight stations spread over 400 m, give one the placeholder `0,0,0` in the target. The fit is refused with "the shared stations are all on one line in the target file", which doesn't lead to the culprit. With `--check` on that station, the rest fit to 4 mm. Should the message name the two stations at the ends?
4. **`--reject` takes minutes on a few thousand noisy stations.** With 3,000 stations, 2 cm of noise on each axis and the default threshold, it rejected 327 in three and a half minutes, with no sign of progress. README.md gives the growth, and the ticket's target for 1,000 is met. Are networks of that size expected?
5. **Saving to the file that the report is redirected to loses the report.** `--residuals job.txt >> job.txt` exits with 0, and leaves only the CSV. The report and the file's earlier contents are gone. `--out p.json > p.json` loses the report too. Should that be refused, as two outputs with one name are?
6. **An id that starts with `=` is saved as it is,** so `=1+1` is a formula to the spreadsheet that `--residuals` is meant for. The ticket asks for `apply`'s quoting, and README.md warns of it. It matters if station lists come from other people.

## 2027-01-07, second review, of commit 0d0a555

The code is the same as in the review above. **Its bug with a named pipe is still there** (1 of 10 runs on one core hung), and is worse than the one below.

### What was tried
- `apply` against 50-digit arithmetic, on 3,000 records in both conventions, with rotations from 1 µas to 180° about each axis. No coordinate was off by more than its rounding.
- 6,000 fits of cubes, squares and grids that were turned exactly, mirrored or relabelled, where many fits can tie. All were the least-squares fit, apart from one that was rightly refused for a scale of 0.
- The order of `--reject` on 600 symmetric networks, a third of them with ties, against the ticket's rule worked through with `--check`. All agreed.
- 3,000 CSV files with odd ids, written by another program and run through `apply` twice. A parameter file cut at every byte, or with repeated fields or extreme numbers. Misspelled options, a million columns, and ids of a million characters.
- Pipes that stall for over two minutes, sockets, a terminal, closed streams, long and non-UTF-8 file names, and an input that's replaced while it's being read.

That found one small bug, and no wrong number or crash.

### Bug: both outputs can't go to standard output under some of its names
Input:

    tmp/main fit examples/local.csv examples/national.csv --convention position-vector --residuals /proc/self/fd/1 --out /proc/self/fd/1 > job.txt

**The right answer:** job.txt has 45 lines, which are the report, the residuals and then the parameters, and the exit code is 0. NOTES.md says that the two options "may both name standard output". That's what happens with `/dev/stdout` or `/dev/fd/1`. It also happens with this name if standard output is a pipe, and either option alone accepts this name with `> job.txt`.

**What it did:** it exited with 2 and left job.txt empty, saying `--out and --residuals name the same file, so it can't write both`. The same goes for `/dev//stdout`, and for a symbolic link to /dev/stdout. No data is lost.

### For the owner to decide
These follow the rules as they're written, but could hurt a user. The numbers go on from the list above.

7. **Swapped x and y columns can fit perfectly.** Change the header of examples/local.csv to `id,y,x,z`, and fit just its first three stations. The RMS is 0.0025 m, with no outliers and exit code 0. Applied to the whole swapped file, the parameters misplace the other four shared stations by 181 to 740 m. Three stations always fit their mirror image, and five on a flat 400 m site did too. The only signs are the huge parameters, and the warning about the small-angle formula, which blames other software. Should a rotation of many degrees get a warning to check the columns?
8. **A blunder can be missed among many stations, too.** Take 100 stations on a grid of 100 m, and one that's 50 km away with a sideways error of 1 m. With `--reject`, the far one has a residual of 7 mm, nothing is flagged, and a point 25 km from the grid is misplaced by 0.49 m. README.md warns of this only "with few stations". Should it warn of an isolated station too, or the report point one out?
9. **`--reject` can throw out many good stations and keep the only bad one.** Take 30 exact stations, 100 m apart on a straight line, and one that's 800 m to the side of its middle, with an error of 7 cm away from the line. The fit without that one would be refused, so it can't be rejected. The run rejects 14 good stations and exits with 0. With an error of 8 cm, or 1 m, it says "too many outliers". Should it name a flagged station that the fit can't do without?
10. **The saved residuals can belong to another fit than the parameter file.** Two fits of the examples, one with `--reject`, were started together with the same `--out` and `--residuals`. In 90 of 300 tries, the two files came from different runs, and both runs exited with 0. A failed write of the parameter file also leaves new residuals beside old parameters, as NOTES.md says, though with exit code 3. Nothing in either file shows the mismatch. Does the job's record need that?
11. **`apply p.json local.csv >> local.csv` adds its output to its own input,** and exits with 0. README.md leaves the shell's redirections out of what's proved, but the same command with `--out /dev/stdout` is refused. Should this one be too?
