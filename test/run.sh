#!/bin/sh
# Tests the output and exit codes of the built program, $PROGRAM. It runs in an empty folder.
set -eu

# Runs a command, saves what it prints in the files out and err, and checks its exit code.
expect_exit() {
  expected_code=$1
  shift
  code=0
  "$@" > out 2> err || code=$?
  if [ "$code" != "$expected_code" ]; then
    echo "$*: expected exit code $expected_code, but got $code: $(cat err)"
    exit 1
  fi
}

expect_text() {
  grep -qF -- "$2" "$1" || { echo "expected '$2' in $1, but got: $(cat "$1")"; exit 1; }
}

cat > published.json <<'END'
{"convention": "position-vector", "tx_m": 446.448, "ty_m": -125.157, "tz_m": 542.06,
 "rx_uas": 150200, "ry_uas": 247000, "rz_uas": 842100, "scale_ppb": -20489}
END

expect_exit 0 "$PROGRAM" convert published.json --to position-vector --out pv.json
expect_exit 0 "$PROGRAM" convert pv.json --to coordinate-frame --out cf.json
expect_text cf.json '"rz_uas": -842100'
expect_exit 0 "$PROGRAM" convert cf.json --to position-vector
diff pv.json out

ln -s pv.json link.json
expect_exit 2 "$PROGRAM" convert pv.json --to coordinate-frame --out link.json
expect_text err 'would overwrite the input'

expect_exit 2 "$PROGRAM" convert link.json --to coordinate-frame --out pv.json
expect_text err 'would overwrite the input'

ln pv.json second_name.json
expect_exit 2 "$PROGRAM" convert pv.json --to coordinate-frame --out second_name.json
expect_text err 'would overwrite the input'

expect_exit 2 "$PROGRAM" convert missing --to position-vector
expect_text err 'no such file or folder'

# A report that's cut off leaves no parameter file. This one is far longer than a pipe can hold.
awk 'BEGIN { print "id,x,y,z"; for (i = 0; i < 50000; i++) print i "," i % 100 "," i % 37 ",0" }' > many.csv
{
  code=0
  "$PROGRAM" fit many.csv many.csv --convention position-vector --out cut.json 2> err || code=$?
  echo "exit code $code" > status
} | head -n 5 > out
expect_text status 'exit code 3'
expect_text err "couldn't write the output"
[ ! -e cut.json ] || { echo "the parameter file was written without its report"; exit 1; }

# No claim covers the text on its way into a file, so a long one is compared with what's printed.
expect_exit 0 "$PROGRAM" apply pv.json many.csv --out moved.csv
expect_exit 0 "$PROGRAM" apply pv.json many.csv
cmp moved.csv out

# Descriptor 4 is a pipe that nobody reads.
mkfifo pipe
exec 3<> pipe 4> pipe 3<&-
into_closed_pipe() { "$@" >&4; }
into_read_only_file() { "$@" 1< published.json; }

expect_lost_output_reported() {
  for sink in into_closed_pipe into_read_only_file; do
    expect_exit 3 $sink "$PROGRAM" "$@"
    expect_text err "couldn't write the output"
  done
}

# Whatever is printed, and whichever way it was asked for, its loss is reported.
printf 'id,x,y,z\nA,9,0,0\nB,0,9,0\nC,0,0,9\n' > few.csv
for command in 'apply pv.json few.csv' 'convert pv.json --to coordinate-frame'; do
  "$PROGRAM" $command > printed
  expect_lost_output_reported $command
  for name in /dev/stdout /dev/fd/1 /dev/./stdout /./dev/fd/././1 /dev//stdout; do
    expect_exit 0 "$PROGRAM" $command --out $name
    diff printed out
    expect_lost_output_reported $command --out $name
  done
done

expect_lost_output_reported fit few.csv few.csv --convention position-vector --out /dev/stdout

# The residuals replace neither an input nor the parameters, under any name, and aren't replaced.
fit_few() { "$PROGRAM" fit few.csv few.csv --convention position-vector "$@"; }
ln -s few.csv few_link.csv
expect_exit 2 fit_few --out few.json --residuals few_link.csv
expect_text err '--residuals would overwrite the input'
expect_exit 2 fit_few --out pv.json --residuals link.json
expect_text err 'name the same file'

# This link leads to nothing until the residuals have been saved.
ln -s later.csv later_link.json
expect_exit 3 fit_few --out later_link.json --residuals later.csv
expect_text err 'name the same file'
expect_text later.csv 'id,use,dx,dy,dz,length,outlier'

# Both may go to a device, or to standard output even if that's a file, and either to a pipe.
expect_exit 0 fit_few --out /dev/null --residuals /dev/null
expect_exit 0 fit_few --out few.json --residuals few_residuals.csv
cat out few_residuals.csv few.json > expected
expect_exit 0 fit_few --out /dev/stdout --residuals /dev/fd/1
cmp expected out
ln -s /dev/stdout stdout_link
for name in /proc/self/fd/1 /dev//stdout stdout_link; do
  expect_exit 0 fit_few --out $name --residuals $name
  cmp expected out
done
fit_few --out /dev/fd/5 --residuals new_residuals.csv 5>&1 > out | cmp few.json -
fit_few --out new.json --residuals /dev/fd/5 5>&1 > out | cmp few_residuals.csv -

# Neither output replaces the file that the report is redirected to.
onto_job() { "$@" >> job.txt; }
echo 'an earlier job' | tee job.txt > earlier.txt
expect_exit 2 onto_job fit_few --out job.json --residuals job.txt
expect_text err '--residuals would replace the file that standard output goes to'
cmp earlier.txt job.txt
[ ! -e job.json ] || { echo "a parameter file was written for a bad command line"; exit 1; }
expect_exit 2 fit_few --out out
expect_text err '--out would replace the file that standard output goes to'
cmp /dev/null out

# apply and convert print nothing else, so they may.
"$PROGRAM" convert pv.json --to coordinate-frame --out job.txt >> job.txt
cmp cf.json job.txt
"$PROGRAM" apply pv.json many.csv --out job.txt > job.txt
cmp moved.csv job.txt

# Both may go to standard output under another name when it's a pipe, too.
printf 'id,x,y,z\nA,3900000,-100000,5000000\nB,3900000,-99700,5000000\n' > local.csv
printf 'C,3900240,-100000,4999820\nD,3900240,-99700,4999820\n' >> local.csv
printf 'id,x,y,z\nA,3900100,-100050,5000025\nB,3900100,-99750,5000025\n' > national.csv
printf 'C,3900340,-100050,4999845\nD,3900340,-99750,4999845\n' >> national.csv
fit_site() { "$PROGRAM" fit local.csv national.csv --convention position-vector "$@"; }
expect_exit 0 fit_site --out site.json --residuals site.csv
expect_text site.json '"ty_m": -50.000000'
cat out site.csv site.json > expected
{ fit_site --out /proc/self/fd/1 --residuals /proc/self/fd/1 || echo failed; } | cmp expected -

for command in '' fit apply convert; do
  expect_lost_output_reported $command --help
done

expect_exit 0 "$PROGRAM" --help
expect_text out usage
