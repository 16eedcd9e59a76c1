#!/bin/sh
# Tests the output and exit codes of the built program, $PROGRAM. It runs in an empty folder.
set -eu

# Runs a command, saves what it prints in the files out and err, and checks its exit code.
expect_exit() {
  expected_code=$1
  shift
  code=0
  "$@" > out 2> err || code=$?
  if [ "$code" != "$expected_code" ]; then
    echo "$*: expected exit code $expected_code, but got $code: $(cat err)"
    exit 1
  fi
}

expect_text() {
  grep -qF -- "$2" "$1" || { echo "expected '$2' in $1, but got: $(cat "$1")"; exit 1; }
}

printf '1 10;30\n2 21;?\n3 31;50\n4 42;00\n5 52;30\n' > paris.txt
cp paris.txt oxford.txt
cp paris.txt original
expect_exit 0 "$PROGRAM" paris.txt oxford.txt
expect_text out '21;? [read 21;00]'
expect_text out 'slip at row 3 (31;50)  paris, oxford'
cmp paris.txt original

printf '1 1\n2 4\n3 9\n4 16\n5 25\n' > squares
expect_exit 1 "$PROGRAM" squares
expect_text err 'no constant fits'

expect_exit 2 "$PROGRAM" missing
expect_text err 'no such file or folder'

expect_exit 0 "$PROGRAM" --help
expect_text out usage
