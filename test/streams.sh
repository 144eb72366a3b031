#!/bin/sh
# Wherever the standard streams lead, the stars stay as they were, and a run that succeeds has given
# its report.
set -eu

printf 'x,y,z,vx,vy,vz,luminosity\n-7,1,0.5,20,230,10,2\n' > original
survey() { "$PROGRAM" stars.csv "$@"; }

status=0
wrong() { echo "$1: $command"; status=1; }

# Runs a command on new files, and sets `code`.
try() {
  command=$1
  cp original stars.csv
  for name in f g c.csv; do : > $name; done
  code=0
  (eval "$command") > output 2> error || code=$?
  cmp -s stars.csv original || wrong 'the stars changed'
  [ "$code" -ne 0 ] || grep -q '^Stars  *1$' f g output error || wrong 'the report was lost'
}

# The run has to stop before it surveys, and its message has to have any second argument in it.
refuses() {
  try "$1"
  [ "$code" -eq 2 ] || wrong 'not refused'
  ! grep -q parallax f g c.csv output || wrong 'surveyed'
  [ $# -eq 1 ] || grep -q -e "$2" f error || wrong "no $2 in the message"
}

refuses 'survey > c.csv 2>> stars.csv'
refuses 'survey -o f > f' --out
refuses 'survey -o c.csv --by l 1 --breakdown f > f' --breakdown
exit "$status"
