#!/bin/sh
# Tests the output and exit codes of the built program, $PROGRAM. It runs in an empty folder.
set -eu

# Runs a command, saves what it prints in the files out and err, and checks its exit code.
expect_exit() {
  expected_code=$1
  shift
  code=0
  "$@" > out 2> err || code=$?
  if [ "$code" != "$expected_code" ]; then
    echo "$*: expected exit code $expected_code, but got $code: $(cat err)"
    exit 1
  fi
}

expect_text() {
  grep -qF -- "$2" "$1" || { echo "expected '$2' in $1, but got: $(cat "$1")"; exit 1; }
}

examples=$(dirname "$0")/../examples

# README.md shows the whole of this example, indented by four spaces.
expect_exit 1 "$PROGRAM" "$examples/first.model" "$examples/first.csv"
readme=$(sed 's/^    //' "$examples/../README.md")
for shown in "$examples/first.model" "$examples/first.csv" out; do
  case $readme in
    *"$(cat "$shown")"*) ;;
    *) echo "README.md doesn't show this: $(cat "$shown")"; exit 1 ;;
  esac
done

expect_exit 1 "$PROGRAM" "$examples/reserves.model" "$examples/policies.csv"
diff "$examples/report.txt" out

expect_exit 1 "$PROGRAM" "$examples/endowment.model" "$examples/endowment.csv"
diff "$examples/endowment_report.txt" out

head -3 "$examples/policies.csv" > healthy.csv
expect_exit 0 "$PROGRAM" "$examples/reserves.model" healthy.csv
expect_text out 'Checked 2 policies, and found no trouble.'

expect_exit 2 "$PROGRAM" missing healthy.csv
expect_text err 'no such file or folder'

expect_exit 0 "$PROGRAM" --help
expect_text out usage

expect_exit 2 "$PROGRAM" healthy.csv
test ! -s out

# A report that couldn't be written doesn't pass for an all-clear.
if [ -w /dev/full ]; then
  expect_exit 2 sh -c '"$@" > /dev/full' sh "$PROGRAM" "$examples/reserves.model" healthy.csv
  expect_text err 'the report is incomplete'
fi
