#!/bin/sh
# A star file that changes during a survey gives no report, since that would be of no one galaxy.
set -eu

galaxy() {
  echo 'x,y,z,vx,vy,vz,luminosity'
  yes "$1,2,3,4,5,6,7" | head -n "$2"
}

# The catalog doesn't fit in the pipe, so the survey is still under way when the file changes.
galaxy 1 500000 > stars.csv
touch -t 202001010000 stars.csv
{ "$PROGRAM" stars.csv --faint-limit 99 2> error && echo 0 > code || echo $? > code; } |
  { read -r header; read -r row; galaxy 9 500000 1<> stars.csv; cat > /dev/null; }
test "$(cat code)" -eq 2
