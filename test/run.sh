#!/bin/sh
# Tests the output and exit codes of the built program, $PROGRAM. It runs in an empty folder.
set -eu

# Runs a command, saves what it prints in the files out and err, and checks its exit code.
expect_exit() {
  expected_code=$1
  shift
  code=0
  "$@" > out 2> err || code=$?
  if [ "$code" != "$expected_code" ]; then
    echo "$*: expected exit code $expected_code, but got $code: $(cat err)"
    exit 1
  fi
}

expect_text() {
  grep -qF -- "$2" "$1" || { echo "expected '$2' in $1, but got: $(cat "$1")"; exit 1; }
}

printf '*Time to *put the *toys a-*way, [A]\nWe *play a-*gain an-*oth-er *day. [A]\n' > tidy.txt
expect_exit 0 "$PROGRAM" tidy.txt
expect_text out 'Line 2: answer, rhyme A'
expect_text tidy.wav WAVEfmt
expect_text tidy.svg '>toys</text>'

printf 'tip-toe\n' > unfit.txt
expect_exit 1 "$PROGRAM" unfit.txt
expect_text err 'line 1 is unfit'

expect_exit 2 "$PROGRAM" missing
expect_text err 'no such file or folder'

expect_exit 0 "$PROGRAM" --help
expect_text out usage
