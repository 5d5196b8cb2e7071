#!/bin/sh
# Tests the built program's output and exit codes.
set -eu

expect_exit() {
  expected_code=$1
  shift
  code=0
  "$PROGRAM" "$@" > out 2> err || code=$?
  [ "$code" = "$expected_code" ] || { echo "$*: exited with $code: $(cat err)"; exit 1; }
}

expect_text() {
  grep -qF -- "$2" "$1" || { echo "expected '$2' in $1, but got: $(cat "$1")"; exit 1; }
}

printf 'name,bust,waist,hip,back\nZo\353,900,700,1000,400\n' > latin1.csv
expect_exit 0 latin1.csv
expect_text out 'Fitted: 1 of 1 person (100.0%)'

# These two headings, "name" and "sex" in Windows-1251, look alike once they're read as UTF-8.
printf '\310\354\377;\317\356\353;bust;waist;hip;back\na;b;900;700;1000;400\n' > cyrillic.csv
expect_exit 0 cyrillic.csv
expect_text out 'Fitted: 1 of 1 person (100.0%)'

printf 'bust,waist,hip,back\n9\3530,700,1000,400\n' > damaged.csv
expect_exit 1 damaged.csv
expect_text err 'damaged.csv: line 2: bust must be whole millimeters'

printf 'bust,waist,hip,back,note\n90,76,100,40,"\n91,76,100,40,"\n' > doubtful.csv
expect_exit 0 doubtful.csv
expect_text err 'lengths are read as millimeters'
expect_text err 'from line 2 to line 3'

# A warning that can't be written changes nothing, and a run that fails gives only its error.
"$PROGRAM" doubtful.csv 2> /dev/full | cmp - out
"$PROGRAM" doubtful.csv > /dev/null 2> /dev/full
"$PROGRAM" doubtful.csv > /dev/full 2> err || [ $? = 3 ]
expect_text err 'the output is incomplete'
[ "$(wc -l < err)" -eq 1 ]

expect_exit 2 missing.csv
expect_text err 'no such file or folder'

expect_exit 0 --help
expect_text out 'TIGHT is how much larger'
expect_text out 'With --grade, each size is the one before it plus four steps'
expect_text out "With --cm, the file's lengths are centimeters"
