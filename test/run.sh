#!/bin/sh
# Tests the output and exit codes of the built program, $PROGRAM. It runs in an empty folder.
set -eu

# Runs a command, saves what it prints in the files out and err, and checks its exit code.
expect_exit() {
  expected_code=$1
  shift
  code=0
  "$@" > out 2> err || code=$?
  if [ "$code" != "$expected_code" ]; then
    echo "$*: expected exit code $expected_code, but got $code: $(cat err)"
    exit 1
  fi
}

expect_text() {
  grep -qF -- "$2" "$1" || { echo "expected '$2' in $1, but got: $(cat "$1")"; exit 1; }
}

printf 'stamp,perforation,watermark,quantity\nGB 1,,Star,1\n' > mine.csv
printf 'set,stamp,description,perforation,watermark,optional\nA,GB 1,1d,,,\nA,GB 2,2d,14,,\n' > sets.csv
cat > expected <<'END'
A: missing 1 of 2 mandatory
  Stamp  Description  Perforation  Watermark
  GB 2   2d           14           any

In all: missing 1 of 2 mandatory
END
expect_exit 0 "$PROGRAM" mine.csv sets.csv
diff expected out

expect_exit 1 "$PROGRAM" sets.csv mine.csv
expect_text err 'sets.csv, line 1: unknown column "set"'

expect_exit 2 "$PROGRAM" mine.csv missing
expect_text err 'no such file or folder'

# A list that couldn't be written mustn't pass for a complete one.
with_output_closed() { "$@" >&-; }
expect_exit 3 with_output_closed "$PROGRAM" mine.csv sets.csv
expect_text err 'the list is incomplete'

if [ -c /dev/full ]; then
  with_disk_full() { "$@" > /dev/full; }
  expect_exit 3 with_disk_full "$PROGRAM" mine.csv sets.csv
  expect_text err 'the list is incomplete: "standard output": the disk is full'
fi

expect_exit 0 "$PROGRAM" --help
expect_text out usage
