#!/bin/sh
# Runs the built program, $PROGRAM, on real files. It starts in an empty folder.
set -eu
cp -R "$(dirname "$0")/../example/." .

expect_exit() {
  expected=$1
  shift
  code=0
  "$PROGRAM" "$@" > stdout 2> stderr || code=$?
  [ "$code" = "$expected" ] || { echo "$*: exited with $code: $(cat stderr)"; exit 1; }
}

expect_text() {
  grep -qF -- "$2" "$1" || { echo "expected '$2' in $1, but got: $(cat "$1")"; exit 1; }
}

expect_merge() {
  expect_exit "$1" merge --forms forms --mapping mapping.csv --submissions submissions --out out
}

expect_merge 0
expect_text out/houses.csv 'सीता तामाङ,answered,stone_mud|stone_cement,split'
expect_text out/rooms.csv 'uuid:b1,house:2,phone-b/1.xml,room[2],,unanswered,,unasked'

expect_exit 0 tally --forms forms --mapping mapping.csv --submissions submissions --column houses.wall
expect_text stdout 'stone_mud,1,1,3,0,0,0,0,0,20.0,40.0'
expect_text stderr 'houses.wall: Compare only after grouping choices.'

# A link or a pipe is reported, and isn't followed or waited for.
ln -s ../forms submissions/more
mkfifo submissions/pipe.xml
expect_merge 1
expect_text out/problems.csv "more,,unreadable,it's a link or a special file"
expect_text out/problems.csv "pipe.xml,,unreadable,it's a link or a special file"

expect_exit 0 --help
expect_text stdout usage
