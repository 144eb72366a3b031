#!/bin/sh
# Runs the built program, $PROGRAM, on real files and pipes. It starts in an empty folder.
set -eu

printf 'x,y,z,vx,vy,vz,luminosity\n-7.2,0,0.02,11,245,7,1\n' > stars.csv
"$PROGRAM" stars.csv -o catalog.csv > report
test "$(wc -l < catalog.csv)" -eq 2

cat stars.csv | "$PROGRAM" - > printed 2> piped_report
cmp catalog.csv printed
cmp report piped_report

"$PROGRAM" - -o /dev/null < stars.csv | cmp - report

mkfifo pipe
timeout 60 cat pipe > through_pipe &
"$PROGRAM" stars.csv -o pipe > /dev/null
wait
cmp catalog.csv through_pipe

# The catalog can't be saved over the stars under another name.
cp stars.csv original
ln -s stars.csv link
code=0
"$PROGRAM" stars.csv -o link 2> error || code=$?
test "$code" -eq 2
code=0
"$PROGRAM" - -o stars.csv < stars.csv 2> error || code=$?
test "$code" -eq 2
cmp stars.csv original

# A report that can't be written is a failure, on either stream.
code=0
"$PROGRAM" stars.csv > printed 2> /dev/full || code=$?
test "$code" -eq 2
code=0
"$PROGRAM" stars.csv -o catalog.csv > /dev/full 2> error || code=$?
test "$code" -eq 2
