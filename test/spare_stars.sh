#!/bin/sh
# However the stars come in and the output goes out, a run never changes the star file.
. "$(dirname "$0")/helpers.sh"

printf '%s\n1,2,3,4,5,6,7\n' "$header" > plain
printf 'A title that the caller skips\n' | cat - plain > titled
tool plain --faint-limit 60 $keep_needed -o kept > report
gzip < plain > packed
mkfifo pipe
touch stars.csv
ln -s stars.csv soft
ln stars.csv hard

# With a copy of the first file in stars.csv, the line has to be refused and leave it as it was.
spares() {
  cat "$1" > stars.csv
  refuses "$2"
  cmp -s stars.csv "$1" || wrong 'the stars changed'
}

for name in stars.csv soft hard; do
  for out in "-o $name" ">> $name" "1<> $name" "-o catalog.csv >> $name" \
    "2>> $name" "-o catalog.csv 2<> $name" \
    "--by l 1 --breakdown $name" "--by l 1 --breakdown /dev/stdout -o catalog.csv >> $name"
  do
    for in in 'stars.csv' '- < stars.csv' '- <> stars.csv' '/dev/stdin < stars.csv'; do
      spares plain "tool $in $out"
      spares kept "tool $in $out"
    done
    spares titled "{ read -r title; tool - $out; } < stars.csv"
  done
  for stars in plain kept; do
    spares $stars "cat stars.csv | tool - -o $name"
    spares $stars "cat stars.csv | tool /dev/stdin -o $name"
    spares $stars "cat stars.csv | tool - --by l 1 --breakdown $name"
  done

  # Nothing in this file shows that it holds stars.
  for out in "-o $name" "--by l 1 --breakdown $name"; do
    for in in - /dev/stdin; do
      spares packed "gzip -d < stars.csv | tool $in $out"
      spares packed "tool $in $out < plain"
    done
    spares packed "gzip -d < stars.csv | tool /dev/fd/3 $out 3<&0 < /dev/null"
    timeout 60 sh -c 'cat plain > pipe' &
    spares packed "tool pipe $out"
    wait 3<> pipe  # This lets the writer finish.
  done
done

# Stars that are named can replace any other file.
for old in '' 'some notes' 'x,y,z' "$(cat kept)"; do
  printf '%s' "$old" > catalog.csv
  tool plain -o catalog.csv < plain > report
  tool - -o catalog.csv < plain > report
  tool plain 2> report | cmp - catalog.csv
done

# A copy of a catalog that's behind standard input is plainly another file. Down a pipe, it isn't.
for in in - /dev/stdin; do
  spares kept "cat kept | tool $in -o stars.csv"
  tool $in -o stars.csv < kept > report
done

# A breakdown that's sent to a stream replaces nothing.
ln -s /dev/stdout stream
for name in /dev/stdout /dev/fd/1 stream; do
  echo 'some notes' > log
  cat plain | tool - -o catalog.csv --by l 1 --breakdown $name >> log
  test "$(grep -c -e '^some notes' -e '^l_from' -e '^Stars' log)" -eq 3
done

# A device can be both the input and the output.
try 'tool - -o /dev/null < /dev/null > /dev/null'
test "$code" -eq 1
grep -q 'expected a header' error
