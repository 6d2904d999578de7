#!/bin/sh
# Tests the output and exit codes of the built program, $PROGRAM. It runs in an empty folder.
set -eu

# Runs a command, saves what it prints in the files out and err, and checks its exit code.
expect_exit() {
  expected_code=$1
  shift
  code=0
  "$@" > out 2> err || code=$?
  if [ "$code" != "$expected_code" ]; then
    echo "$*: expected exit code $expected_code, but got $code: $(cat err)"
    exit 1
  fi
}

expect_text() {
  grep -qF -- "$2" "$1" || { echo "expected '$2' in $1, but got: $(cat "$1")"; exit 1; }
}

expect_exit 0 "$PROGRAM" tree init
expect_exit 0 "$PROGRAM" tree person 'John Smith'
expect_text tree/people/P1.json 'John Smith'

# A file keeps its permissions when it's replaced.
chmod 640 tree/people/P1.json
expect_exit 0 "$PROGRAM" tree fact P1 birth 1801
[ "$(stat -c %a tree/people/P1.json)" = 640 ]

# Latin-1, half a character and a surrogate aren't UTF-8, and so there's still no P2 below.
for bytes in 'M\374ller' 'Zo\303' '\355\240\200'; do
  expect_exit 2 "$PROGRAM" tree person "$(printf "$bytes")"
  expect_text err UTF-8
done

expect_exit 1 "$PROGRAM" tree show P2
expect_exit 2 "$PROGRAM" tree show
expect_exit 3 "$PROGRAM" missing check
expect_text err 'no such file or folder'
expect_exit 4 sh -c '"$PROGRAM" tree list > /dev/full'

expect_exit 0 "$PROGRAM" --help
expect_text out usage
