#!/bin/sh
# Wherever the standard streams lead, the stars stay as they were, and a run that succeeds has given
# its report.
. "$(dirname "$0")/helpers.sh"

printf '%s\n-7,1,0.5,20,230,10,2\n' "$header" > original
survey() { tool stars.csv "$@"; }

reset_files() {
  cp original stars.csv
  for name in f g c.csv; do : > $name; done
}

check_no_loss() {
  cmp -s stars.csv original || wrong 'the stars changed'
  [ "$code" -ne 0 ] || grep -q '^Stars  *1$' f g output error || wrong 'the report was lost'
}

# The line has to be refused before it surveys.
stops_early() {
  reset_files
  refuses "$@"
  check_no_loss
  ! grep -q parallax f g c.csv output || wrong surveyed
}

allows() {
  reset_files
  try "$1"
  check_no_loss
  [ "$code" -eq 0 ] || wrong refused
}

stops_early 'survey > c.csv 2>> stars.csv'
stops_early 'survey -o f > f' --out
stops_early 'survey -o c.csv --by l 1 --breakdown f > f' --breakdown
stops_early 'survey --by l 1 --breakdown f 2> f'
grep -q -e --breakdown f || wrong 'no --breakdown in the message'

ln -s f soft
ln -s /dev/stdout stream
allows 'survey > f 2>&1'
allows 'survey > f 2> f'
allows 'survey -o f 2> f'
allows 'survey -o /dev/stdout | cat'
allows 'survey -o c.csv --by l 1 --breakdown /dev/stdout > f'
allows 'survey -o c.csv --by l 1 --breakdown stream > f'
allows 'survey --by l 1 --breakdown /dev/stderr 2> f'
survey -o /dev/null > /dev/null

# Catalogs can be added to, even if they have a star file's header.
allows "{ echo '# mine'; survey $keep_needed; survey $keep_needed; } > f 2>&1"

# No other message is added to the stars either, even if they're piped, or aren't this run's.
for options in '' '-o c.csv' '--by l 2,1' '--keep mass' '-o stars.csv' '-o gone/f' --unknown; do
  stops_early "survey $options 2>> stars.csv"
  stops_early "survey $options 1<> stars.csv 2>&1"
  stops_early "cat stars.csv | tool - $options 2>> stars.csv"
  stops_early "tool original $options 2>> stars.csv"
done

for in in survey 'tool - < stars.csv' 'cat stars.csv | tool -'; do
  for out in '' '-o f' '-o soft' '-o /dev/null'; do
    for bins in '' f g soft /dev/stdout /dev/stderr; do
      for streams in '> f' '>> g' '2> f' '2>> g' '> g 2>&1' '> g 2> f' '>> stars.csv' '2>> stars.csv'
      do
        reset_files
        try "$in $out ${bins:+--by l 1 --breakdown $bins} $streams"
        check_no_loss
      done
    done
  done
done
