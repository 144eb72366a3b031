#!/bin/sh
# Wherever the standard streams lead, the stars stay as they were, and a run that succeeds has given
# its report.
set -eu

printf 'x,y,z,vx,vy,vz,luminosity\n-7,1,0.5,20,230,10,2\n' > original
survey() { "$PROGRAM" stars.csv "$@"; }

status=0
wrong() { echo "$1: $command"; status=1; }

# Runs a command on new files, and sets `code`.
try() {
  command=$1
  cp original stars.csv
  for name in f g c.csv; do : > $name; done
  code=0
  (eval "$command") > output 2> error || code=$?
  cmp -s stars.csv original || wrong 'the stars changed'
  [ "$code" -ne 0 ] || grep -q '^Stars  *1$' f g output error || wrong 'the report was lost'
}

# The run has to stop before it surveys, and its message has to have any second argument in it.
refuses() {
  try "$1"
  [ "$code" -eq 2 ] || wrong 'not refused'
  ! grep -q parallax f g c.csv output || wrong 'surveyed'
  [ $# -eq 1 ] || grep -q -e "$2" f error || wrong "no $2 in the message"
}

refuses 'survey > c.csv 2>> stars.csv'
refuses 'survey -o f > f' --out
refuses 'survey -o c.csv --by l 1 --breakdown f > f' --breakdown
refuses 'survey --by l 1 --breakdown f 2> f' --breakdown

allows() {
  try "$1"
  [ "$code" -eq 0 ] || wrong refused
}

ln -s f soft
ln -s /dev/stdout stream
allows 'survey > f 2>&1'
allows 'survey -o f 2> f'
allows 'survey -o /dev/stdout | cat'
allows 'survey -o c.csv --by l 1 --breakdown /dev/stdout > f'
allows 'survey -o c.csv --by l 1 --breakdown stream > f'
allows 'survey --by l 1 --breakdown /dev/stderr 2> f'
survey -o /dev/null > /dev/null

# Catalogs can be added to, even if they have a star file's header.
keep='--keep x --keep y --keep z --keep vx --keep vy --keep vz --keep luminosity'
allows "{ echo '# mine'; survey $keep; survey $keep; } > f 2>&1"

# No other message is added to the stars either, even if they're piped, or aren't this run's.
for options in '' '-o c.csv' '--by l 2,1' '--keep mass' '-o stars.csv' '-o gone/f' --unknown; do
  refuses "survey $options 2>> stars.csv"
  refuses "survey $options 1<> stars.csv 2>&1"
  refuses "cat stars.csv | \"\$PROGRAM\" - $options 2>> stars.csv"
  refuses "\"\$PROGRAM\" original $options 2>> stars.csv"
done

for in in survey '"$PROGRAM" - < stars.csv' 'cat stars.csv | "$PROGRAM" -'; do
  for out in '' '-o f' '-o soft' '-o /dev/null'; do
    for bins in '' f g soft /dev/stdout /dev/stderr; do
      for streams in '> f' '>> g' '2> f' '2>> g' '> g 2>&1' '> g 2> f' '>> stars.csv' '2>> stars.csv'
      do
        try "$in $out ${bins:+--by l 1 --breakdown $bins} $streams"
      done
    done
  done
done
exit "$status"
