#!/bin/sh
# Tests the output and exit codes of the built program, $PROGRAM. It runs in an empty folder.
set -eu

# Runs a command, saves what it prints in the files out and err, and checks its exit code.
expect_exit() {
  expected_code=$1
  shift
  code=0
  "$@" > out 2> err || code=$?
  if [ "$code" != "$expected_code" ]; then
    echo "$*: expected exit code $expected_code, but got $code: $(cat err)"
    exit 1
  fi
}

expect_text() {
  grep -qF -- "$2" "$1" || { echo "expected '$2' in $1, but got: $(cat "$1")"; exit 1; }
}

expect_exit 0 "$PROGRAM" sheet --seed 1
expect_text out '</svg>'

# The longest year, from the largest seed.
expect_exit 0 "$PROGRAM" year class/bears --seed 18446744073709551615 --weeks 53
expect_text out 'week 53: level 5'
[ "$(cksum class/bears/*.svg | cut -d ' ' -f 1 | sort -u | wc -l)" -eq 106 ]

# These are the seeds and the sheets that the first release gave, and they must never change. A
# sheet has gained one line since then, which draws nothing.
print_setup='<style>@page { size: landscape; margin: 0 }</style>'
[ "$(cksum < out)" = '2661892680 1634' ] || { echo "the year's seeds have changed"; exit 1; }
[ "$(grep -hvxF "$print_setup" class/bears/sheet-*.svg | cksum)" = '1466889799 4958007' ] ||
  { echo "the year's sheets have changed"; exit 1; }

# The keys may only change where a ticket asks for it.
[ "$(cat class/bears/key-*.svg | cksum)" = '4275958298 5210333' ] ||
  { echo "the year's keys have changed"; exit 1; }

# A shorter year points out the rest of that one, whatever else the folder has.
touch "class/bears/$(printf 'not-utf8-\377')"
expect_exit 0 "$PROGRAM" year class/bears --seed 1 --weeks 1
expect_text err "which were left alone: $(seq -s ', ' 2 53)"

# But not if it fails, even after its pages are saved.
expect_exit 101 sh -c '"$PROGRAM" year class/bears --seed 1 --weeks 1 > /dev/full'
[ "$(cat err)" = "The program couldn't write its standard output." ] ||
  { echo "a year that failed said: $(cat err)"; exit 1; }

expect_exit 2 "$PROGRAM" key --seed 1 --level 6
expect_text err --level

expect_exit 0 "$PROGRAM" --help
expect_text out usage
expect_text out --letters
for command in sheet year class; do
  expect_exit 0 "$PROGRAM" "$command" --help
  expect_text out --letters
done
