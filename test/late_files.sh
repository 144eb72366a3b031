#!/bin/sh
# A file that would be refused at the start is refused at the end, and no unfinished copy is left.
. "$(dirname "$0")/helpers.sh"

{ echo "$header"; yes '1,2,3,4,5,6,7' | head -n 50000; } > plain
tool plain --faint-limit 60 $keep_needed -o kept > report
gzip < plain > packed
mkdir out

# The stars are more than a pipe holds, so the file is saved after the survey has started.
for pair in 'plain plain' 'kept kept' 'plain packed'; do
  set -- $pair
  for option in -o '-o catalog.csv --by l 1 --breakdown'; do
    { cat "$1"; cp "$2" out/late; } | refuses "tool - $option out/late"
    cmp "$2" out/late
    test "$(ls -A out)" = late
    rm out/late
  done
done

# Nor is a report or a message added to stars that were saved behind its stream.
for streams in '-o catalog.csv >> late' '> catalog.csv 2>> late'; do
  rm -f late
  { cat plain; cp plain late; } | refuses "tool - $streams"
  cmp plain late
done
