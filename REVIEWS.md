# Reviews

## 2027-01-07, of commit 2d0f892

### What was tried
- 4,500 drawn networks: solid, flat, thin and straight, from under a metre to thousands of kilometres across, with rotations of up to 180°, blunders, odd ids, `--check` and `--reject`. Each fit that succeeded was checked by separate arithmetic for being the least-squares one, and its residuals against the written file. The saved residuals matched the report, and the parameter file matched the one from deleting the left-out stations. Every straight line was refused.
- About 100 odd coordinate and parameter files, and the edges of each option.
- Outputs through links, pipes, devices and redirections, the program piped into itself, 20 runs at once, a write that fails midway, and killed runs.
- A million stations (2 s), 30,000 checks among them (2 s), and 1,000 stations with ten blunders (0.7 s).

That found one bug, and no wrong number.

### Bug: a named pipe for both outputs can lose the parameters, or hang
Input:

    mkfifo pipe
    cat pipe > got &
    tmp/main fit examples/local.csv examples/national.csv --convention position-vector --residuals pipe --out pipe

**The right answer:** `got` has the 8 lines of residuals and then the 10 lines of parameters, and the exit code is 0. NOTES.md says that both options may name "one pipe or device, which gets the residuals and then the parameters".

**What it did:** it depends on timing. In 5 of 340 runs on four cores, `got` had only the residuals:
- Twice the exit code was 0, with no message, so the parameters were lost in a run that reported success.
- Twice it was 3, with `couldn't write the output: pipe: it's closed`.
- Once the program hung, after `cat` had ended.

To see it readily, put `taskset -c 0` before both `cat` and `tmp/main`. Then 42 of 60 runs hung. One more was left for 90 seconds, and was still waiting. With a Python script as the reader, on four cores, 3 of 60 runs hung, and 2 lost the parameters with exit code 0.

### For the owner to decide
These follow the rules as they're written, but could hurt a user.

1. **A coordinate file that's cut off inside its last number is read as whole.** Cut the last 8 bytes off examples/local.csv, and `apply` moves OLD7 to a z of 5545.58 in place of 5009807.77, with exit code 0 and no warning. The only signs are the missing line ending, and a station that's 2,400 km underground. Should either get a warning?
2. **A network just past the limit of a line gives bad parameters with perfect residuals.** Four stations along 1 km, one of them 15 cm off the line, differ by a plain shift and one error of 1 cm. The RMS is 0.0001 m, and the file misplaces a station 100 m from the line by 6.7 m. README.md warns of this, but the run only warns about the small-angle formula. Should it say that the network is thin?
3. **One wild station makes a small site count as a line, even with `--reject`.** Among eight stations spread over 400 m, give one the placeholder `0,0,0` in the target. The fit is refused with "the shared stations are all on one line in the target file", which doesn't lead to the culprit. With `--check` on that station, the rest fit to 4 mm. Should the message name the two stations at the ends?
4. **`--reject` takes minutes on a few thousand noisy stations.** With 3,000 stations, 2 cm of noise on each axis and the default threshold, it rejected 327 in three and a half minutes, with no sign of progress. README.md gives the growth, and the ticket's target for 1,000 is met. Are networks of that size expected?
5. **Saving to the file that the report is redirected to loses the report.** `--residuals job.txt >> job.txt` exits with 0, and leaves only the CSV. The report and the file's earlier contents are gone. `--out p.json > p.json` loses the report too. Should that be refused, as two outputs with one name are?
6. **An id that starts with `=` is saved as it is,** so `=1+1` is a formula to the spreadsheet that `--residuals` is meant for. The ticket asks for `apply`'s quoting, and README.md warns of it. It matters if station lists come from other people.
