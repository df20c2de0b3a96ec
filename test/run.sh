#!/bin/sh
# Tests the output and exit codes of the built program, $PROGRAM. It runs in an empty folder.
# Where fit's report, residuals and parameters may be sent is tested in outputs.py.
set -eu

# Runs a command, saves what it prints in the files out and err, and checks its exit code.
expect_exit() {
  expected_code=$1
  shift
  code=0
  "$@" > out 2> err || code=$?
  if [ "$code" != "$expected_code" ]; then
    echo "$*: expected exit code $expected_code, but got $code: $(cat err)"
    exit 1
  fi
}

expect_text() {
  grep -qF -- "$2" "$1" || { echo "expected '$2' in $1, but got: $(cat "$1")"; exit 1; }
}

into_closed_pipe() { "$@" >&4; }
into_read_only_file() { "$@" 1< published.json; }

expect_lost_output_reported() {
  for sink in into_closed_pipe into_read_only_file; do
    expect_exit 3 $sink "$PROGRAM" "$@"
    expect_text err "couldn't write the output"
  done
}

set_up() {
  cat > published.json <<'END'
{"convention": "position-vector", "tx_m": 446.448, "ty_m": -125.157, "tz_m": 542.06,
 "rx_uas": 150200, "ry_uas": 247000, "rz_uas": 842100, "scale_ppb": -20489}
END
  expect_exit 0 "$PROGRAM" convert published.json --to position-vector --out pv.json
  printf 'id,x,y,z\nA,9,0,0\nB,0,9,0\nC,0,0,9\n' > few.csv

  # What's printed for these stations is far more than a pipe can hold.
  awk 'BEGIN { print "id,x,y,z"; for (i = 0; i < 50000; i++) print i "," i % 100 "," i % 37 ",0" }' > many.csv

  # Descriptor 4 is a pipe that nobody reads.
  mkfifo pipe
  exec 3<> pipe 4> pipe 3<&-
}

check_convert() {
  expect_exit 0 "$PROGRAM" convert pv.json --to coordinate-frame --out cf.json
  expect_text cf.json '"rz_uas": -842100'
  expect_exit 0 "$PROGRAM" convert cf.json --to position-vector
  diff pv.json out

  expect_exit 2 "$PROGRAM" convert missing --to position-vector
  expect_text err 'no such file or folder'
}

check_inputs_are_known_through_links() {
  ln -s pv.json link.json
  expect_exit 2 "$PROGRAM" convert pv.json --to coordinate-frame --out link.json
  expect_text err 'would overwrite the input'
  expect_exit 2 "$PROGRAM" convert link.json --to coordinate-frame --out pv.json
  expect_text err 'would overwrite the input'

  ln pv.json second_name.json
  expect_exit 2 "$PROGRAM" convert pv.json --to coordinate-frame --out second_name.json
  expect_text err 'would overwrite the input'

  ln -s few.csv few_link.csv
  expect_exit 2 "$PROGRAM" fit few.csv few.csv --convention position-vector --out few.json \
    --residuals few_link.csv
  expect_text err '--residuals would overwrite the input'
}

# No claim covers the text on its way into a file, so what's saved is compared with what's printed.
check_apply_and_convert_save_what_they_print() {
  for command in 'apply pv.json many.csv' 'convert pv.json --to coordinate-frame'; do
    "$PROGRAM" $command > printed
    expect_exit 0 "$PROGRAM" $command --out saved
    cmp printed saved

    # They have no report, so unlike fit they may replace the file that standard output goes to.
    echo 'an earlier job' > job.txt
    "$PROGRAM" $command --out job.txt >> job.txt
    cmp printed job.txt
    "$PROGRAM" $command --out job.txt > job.txt
    cmp printed job.txt
  done
}

check_a_cut_off_report_leaves_no_parameter_file() {
  {
    code=0
    "$PROGRAM" fit many.csv many.csv --convention position-vector --out cut.json 2> err || code=$?
    echo "exit code $code" > status
  } | head -n 5 > out
  expect_text status 'exit code 3'
  expect_text err "couldn't write the output"
  [ ! -e cut.json ] || { echo "the parameter file was written without its report"; exit 1; }
}

# Whatever is printed, and whichever way it was asked for, it arrives or its loss is reported.
check_printing() {
  for command in 'apply pv.json few.csv' 'convert pv.json --to coordinate-frame'; do
    "$PROGRAM" $command > printed
    expect_lost_output_reported $command
    for name in /dev/stdout /dev/fd/1 /dev/./stdout /./dev/fd/././1 /dev//stdout; do
      expect_exit 0 "$PROGRAM" $command --out $name
      diff printed out
      expect_lost_output_reported $command --out $name
    done
  done

  expect_lost_output_reported fit few.csv few.csv --convention position-vector --out /dev/stdout
}

check_help() {
  expect_exit 0 "$PROGRAM" --help
  expect_text out usage
  for command in '' fit apply convert; do
    expect_lost_output_reported $command --help
  done
}

set_up
check_convert
check_inputs_are_known_through_links
check_apply_and_convert_save_what_they_print
check_a_cut_off_report_leaves_no_parameter_file
check_printing
check_help
