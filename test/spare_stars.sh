#!/bin/sh
# However the stars come in and the output goes out, a run never changes the star file.
set -eu

header='x,y,z,vx,vy,vz,luminosity'
printf '%s\n1,2,3,4,5,6,7\n' "$header" > plain
printf 'A title that the caller skips\n' | cat - plain > titled
keep=$(echo ",$header" | sed 's/,/ --keep /g')
"$PROGRAM" plain --faint-limit 60 $keep -o kept > report
gzip < plain > packed
mkfifo pipe
touch stars.csv
ln -s stars.csv soft
ln stars.csv hard

status=0
refuses() {
  cat "$1" > stars.csv
  code=0
  (eval "$2") 2> error || code=$?
  if [ "$code" -ne 2 ] || ! cmp -s stars.csv "$1"; then
    echo "not refused: $2"
    status=1
  fi
}

for name in stars.csv soft hard; do
  for out in "-o $name" ">> $name" "1<> $name" "-o catalog.csv >> $name" \
    "2>> $name" "-o catalog.csv 2<> $name" \
    "--by l 1 --breakdown $name" "--by l 1 --breakdown /dev/stdout -o catalog.csv >> $name"
  do
    for in in 'stars.csv' '- < stars.csv' '- <> stars.csv' '/dev/stdin < stars.csv'; do
      refuses plain "\"\$PROGRAM\" $in $out"
      refuses kept "\"\$PROGRAM\" $in $out"
    done
    refuses titled "{ read -r title; \"\$PROGRAM\" - $out; } < stars.csv"
  done
  for stars in plain kept; do
    refuses $stars "cat stars.csv | \"\$PROGRAM\" - -o $name"
    refuses $stars "cat stars.csv | \"\$PROGRAM\" /dev/stdin -o $name"
    refuses $stars "cat stars.csv | \"\$PROGRAM\" - --by l 1 --breakdown $name"
  done

  # Nothing in this file shows that it holds stars.
  for out in "-o $name" "--by l 1 --breakdown $name"; do
    for in in - /dev/stdin; do
      refuses packed "gzip -d < stars.csv | \"\$PROGRAM\" $in $out"
      refuses packed "\"\$PROGRAM\" $in $out < plain"
    done
    refuses packed "gzip -d < stars.csv | \"\$PROGRAM\" /dev/fd/3 $out 3<&0 < /dev/null"
    timeout 60 sh -c 'cat plain > pipe' &
    refuses packed "\"\$PROGRAM\" pipe $out"
    wait 3<> pipe  # This lets the writer finish.
  done
done
test "$status" -eq 0

# Stars that are named can replace any other file.
for old in '' 'some notes' 'x,y,z' "$(cat kept)"; do
  printf '%s' "$old" > catalog.csv
  "$PROGRAM" plain -o catalog.csv < plain > report
  "$PROGRAM" - -o catalog.csv < plain > report
  "$PROGRAM" plain 2> report | cmp - catalog.csv
done

# A breakdown that's sent to a stream replaces nothing.
ln -s /dev/stdout stream
for name in /dev/stdout /dev/fd/1 stream; do
  echo 'some notes' > log
  cat plain | "$PROGRAM" - -o catalog.csv --by l 1 --breakdown $name >> log
  test "$(grep -c -e '^some notes' -e '^l_from' -e '^Stars' log)" -eq 3
done

# A device can be both the input and the output.
code=0
"$PROGRAM" - -o /dev/null < /dev/null > /dev/null 2> error || code=$?
test "$code" -eq 1
grep -q 'expected a header' error
