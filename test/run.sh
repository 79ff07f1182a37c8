#!/bin/sh
# Tests the output and exit codes of the built program, $PROGRAM. It runs in an empty folder.
set -e

# Runs a command, saves what it prints in the files out and err, and checks its exit code.
expect_exit() {
  expected_code=$1
  shift
  code=0
  "$@" > out 2> err || code=$?
  if [ "$code" != "$expected_code" ]; then
    echo "$*: expected exit code $expected_code, but got $code: $(cat err)"
    exit 1
  fi
}

expect_text() {
  grep -qF -- "$2" "$1" || { echo "expected '$2' in $1, but got: $(cat "$1")"; exit 1; }
}

printf 'extract,assay,value\nsage,x,1\nsage,y,2\nmint,x,3\n' > in
expect_exit 0 "$PROGRAM" in
expect_text out '3 fitted, 0 withheld'

# A file is read at several offsets, but a pipe can only be read in order.
mv out from_file
expect_exit 0 "$PROGRAM" < in
cmp out from_file
cat in | "$PROGRAM" | cmp - from_file
mkfifo pipe
cat in > pipe &
"$PROGRAM" pipe | cmp - from_file

expect_exit 3 sh -c '"$PROGRAM" in > /dev/full'
expect_text err 'the output is incomplete'

printf 'assay,better\nz,low\n' > assays.csv
expect_exit 0 "$PROGRAM" in --assays assays.csv
expect_text out 'have no results: "z"'
expect_exit 2 "$PROGRAM" in --assays .

printf 'mint,y,NA\n' >> in
expect_exit 1 "$PROGRAM" < in
expect_text err 'line 5: "NA"'

expect_exit 2 "$PROGRAM" missing
expect_text err 'no such file or folder'

expect_exit 0 "$PROGRAM" --help
expect_text out usage
expect_text out 'for an IC50'
expect_text out ignore_below
expect_text out ignore_above
