#!/bin/sh
# Tests the output and exit codes of the built program, $PROGRAM. It runs in an empty folder.
set -eu

# Runs a command, saves what it prints in the files out and err, and checks its exit code.
expect_exit() {
  expected_code=$1
  shift
  code=0
  "$@" > out 2> err || code=$?
  if [ "$code" != "$expected_code" ]; then
    echo "$*: expected exit code $expected_code, but got $code: $(cat err)"
    exit 1
  fi
}

expect_text() {
  grep -qF -- "$2" "$1" || { echo "expected '$2' in $1, but got: $(cat "$1")"; exit 1; }
}

printf 'Ash,3,Elm,1\n' > in
expect_exit 0 "$PROGRAM" in
expect_text out '1  Ash       1   +1.00      +2.00         -1.00'

printf 'Ash,3,Elm,1\nAsh,three,Elm,1\n' > mistaken
expect_exit 1 "$PROGRAM" mistaken
expect_text err 'line 2: a score must be a whole number'
[ ! -s out ]

printf 'Ash,3,Elm,1\n\311lan,1,Ash,0\n' > latin1
expect_exit 1 "$PROGRAM" latin1
expect_text err "line 2: the scores aren't UTF-8 text"
[ ! -s out ]
expect_exit 1 "$PROGRAM" < latin1
expect_text err "line 2: the scores aren't UTF-8 text"
[ ! -s out ]

expect_exit 2 "$PROGRAM" missing
expect_text err 'no such file or folder'

mkdir folder
expect_exit 2 "$PROGRAM" folder
expect_text err "it's a folder"

expect_exit 2 "$PROGRAM" --nonsense in
expect_text err 'unknown option --nonsense'
[ ! -s out ]

expect_exit 2 "$PROGRAM" --top 0 in
expect_text err '--top must be a whole number, 1 or more'
[ ! -s out ]

# A second file is refused, and not left out of the ratings.
expect_exit 2 "$PROGRAM" in in
[ ! -s out ]

# Every write fails if standard output is only open for reading.
with_unwritable_output() { "$@" 1< /dev/null; }
expect_exit 3 with_unwritable_output "$PROGRAM" in
expect_text err 'the output is incomplete'

expect_exit 0 "$PROGRAM" --help
expect_text out usage
