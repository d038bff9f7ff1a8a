#!/bin/sh
# Tests the output and exit codes of the built program, $PROGRAM. It runs in an empty folder.
set -e

# Runs a command, saves what it prints in the files out and err, and checks its exit code.
expect_exit() {
  expected_code=$1
  shift
  code=0
  "$@" > out 2> err || code=$?
  if [ "$code" != "$expected_code" ]; then
    echo "$*: expected exit code $expected_code, but got $code: $(cat err)"
    exit 1
  fi
}

expect_text() {
  grep -qF -- "$2" "$1" || { echo "expected '$2' in $1, but got: $(cat "$1")"; exit 1; }
}

printf 'length 0:20\ncue 0:05 10 near oak The oak\n' > walk
expect_exit 0 "$PROGRAM" plan walk
expect_text out 'The oak (near oak)'

printf 'length 0:20\ncue 0:05 100 near oak The oak\n' > rush
expect_exit 1 "$PROGRAM" plan rush
expect_text err '"The oak" (0:05.00, pace 100) needs too much speed'

expect_exit 1 "$PROGRAM" paint rush refused
[ ! -e refused ] || { echo "a song that was refused made a folder"; exit 1; }

expect_exit 0 "$PROGRAM" paint walk first
expect_exit 0 "$PROGRAM" paint walk second/deeper
diff -r first second/deeper
expect_text first/scroll.svg animateTransform

expect_exit 0 "$PROGRAM" still walk 0:05
expect_text out 'The oak'

printf 'verse 0:02 Verse 1/2\n' >> walk
expect_exit 0 "$PROGRAM" rehearse walk 'Verse 1/2' 0:06 first/verse.svg
expect_text out '0:05.00  0:07.00  The oak'
expect_text first/verse.svg animateTransform

ln -s walk link
expect_exit 2 "$PROGRAM" rehearse walk 0:00 0:06 link
expect_text err 'saved over the cue sheet'
expect_text walk 'length 0:20'

expect_exit 2 "$PROGRAM" plan missing
expect_text err 'no such file or folder'

expect_exit 0 "$PROGRAM" --help
expect_text out usage
