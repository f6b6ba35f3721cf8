#!/bin/sh
# Tests the output and exit codes of the built program, $PROGRAM. It runs in an empty folder.
set -eu

# Runs a command, saves what it prints in the files out and err, and checks its exit code.
expect_exit() {
  expected_code=$1
  shift
  code=0
  "$@" > out 2> err || code=$?
  if [ "$code" != "$expected_code" ]; then
    echo "$*: expected exit code $expected_code, but got $code: $(cat err)"
    exit 1
  fi
}

expect_text() {
  grep -qF -- "$2" "$1" || { echo "expected '$2' in $1, but got: $(cat "$1")"; exit 1; }
}

sample=$(dirname "$0")/../sample

expect_exit 0 "$PROGRAM" write "$sample/camera.txt" "$sample/defects.txt" --out guider.bpr
expect_text out total
[ "$(wc -c < guider.bpr)" -eq 265 ]

expect_exit 2 "$PROGRAM" write "$sample/camera.txt" missing --out guider.bpr
expect_text err 'no such file or folder'

# A warning is printed even if the report can't be, and one that can't be printed changes nothing.
printf 'bad 10 5\nprotect 11 5\n' > beside
set -- "$PROGRAM" write "$sample/camera.txt" beside --out guider.bpr --margin 1
expect_exit 3 sh -c '"$@" > /dev/full' sh "$@"
expect_text err 'badpix: margin cut short: A 9-10 4-6'
expect_exit 0 sh -c '"$@" 2> /dev/full' sh "$@"
expect_text out total

expect_exit 0 "$PROGRAM" --help
expect_text out usage
