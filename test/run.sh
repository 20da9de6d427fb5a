#!/bin/sh
# Tests the output and exit codes of the built program, $PROGRAM. It runs in an empty folder.
set -eu

# Runs a command, saves what it prints in the files out and err, and checks its exit code.
expect_exit() {
  expected_code=$1
  shift
  code=0
  "$@" > out 2> err || code=$?
  if [ "$code" != "$expected_code" ]; then
    echo "$*: expected exit code $expected_code, but got $code: $(cat err)"
    exit 1
  fi
}

expect_text() {
  grep -qF -- "$2" "$1" || { echo "expected '$2' in $1, but got: $(cat "$1")"; exit 1; }
}

examples=$(dirname "$0")/../examples
expect_exit 0 "$PROGRAM" "$examples/phrases.txt" "$examples/loetschberg.txt"
expect_text out 'RE 1 at Mülenen, platform 1'
expect_text out '<[: 11 1st :][: 12 2nd !][! 13 2nd bike !]'

expect_exit 0 "$PROGRAM" "$examples/phrases.txt" "$examples/joining.txt" -l fr -s Bern
expect_text out '[! 21 2nd :][: 12 2nd bike :][: 11 1st :][Loco]>'
expect_text out "Voiture 21: la porte 2 (depuis l'avant) est hors quai."

sed 's/split 21 22/split 13 21 22/' "$examples/loetschberg.txt" > wrong.txt
expect_exit 1 "$PROGRAM" "$examples/phrases.txt" wrong.txt
expect_text err 'coach 13 is bracketed for Brig, but never gets there'
test ! -s out

expect_exit 2 "$PROGRAM" missing
expect_text err 'no such file or folder'

expect_exit 2 "$PROGRAM" --no-such-option
expect_text err no-such-option

# Lost output could be a lost door warning, so it mustn't look like success.
if [ -w /dev/full ]; then
  expect_exit 3 sh -c '"$@" > /dev/full' sh "$PROGRAM" "$examples/phrases.txt" "$examples/joining.txt"
  expect_text err 'the output is incomplete'
fi

expect_exit 0 "$PROGRAM" --help
expect_text out usage
