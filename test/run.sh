#!/bin/sh
# Runs the built program on real files and pipes.
. "$(dirname "$0")/helpers.sh"

printf '%s\n-7.2,0,0.02,11,245,7,1\n' "$header" > stars.csv
tool stars.csv -o catalog.csv > report
test "$(wc -l < catalog.csv)" -eq 2

cat stars.csv | tool - > printed 2> piped_report
cmp catalog.csv printed
cmp report piped_report

tool - -o /dev/null < stars.csv | cmp - report

mkfifo pipe
timeout 60 cat pipe > through_pipe &
tool stars.csv -o pipe > /dev/null
wait
cmp catalog.csv through_pipe

# A report that can't be written is a failure, on either stream.
refuses 'tool stars.csv 2> /dev/full'
refuses 'tool stars.csv -o catalog.csv > /dev/full'
