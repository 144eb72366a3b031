#!/bin/sh
# A file that would be refused at the start is refused at the end, and no unfinished copy is left.
set -eu

header='x,y,z,vx,vy,vz,luminosity'
{ echo "$header"; yes '1,2,3,4,5,6,7' | head -n 50000; } > plain
"$PROGRAM" plain --faint-limit 60 $(echo ",$header" | sed 's/,/ --keep /g') -o kept > report
gzip < plain > packed
mkdir out

# The stars are more than a pipe holds, so the file is saved after the survey has started.
for pair in 'plain plain' 'kept kept' 'plain packed'; do
  set -- $pair
  for option in -o '-o catalog.csv --by l 1 --breakdown'; do
    code=0
    { cat "$1"; cp "$2" out/late; } | "$PROGRAM" - $option out/late > report 2> error || code=$?
    test "$code" -eq 2
    cmp "$2" out/late
    test "$(ls -A out)" = late
    rm out/late
  done
done

# Nor is a report or a message added to stars that were saved behind its stream.
for streams in '-o catalog.csv >> late' '> catalog.csv 2>> late'; do
  rm -f late
  code=0
  { cat plain; cp plain late; } | eval "\"\$PROGRAM\" - $streams" 2> error || code=$?
  test "$code" -eq 2
  cmp plain late
done
