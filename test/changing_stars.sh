#!/bin/sh
# A star file that changes during a survey gives no report, since that would be of no one galaxy.
. "$(dirname "$0")/helpers.sh"

galaxy() {
  echo '# A title'
  echo "$header"
  yes "$1,2,3,4,5,6,7" | head -n "$2"
}

survey() { tool "$1" --faint-limit 99; }

# Surveys this many stars, and runs a command meanwhile. The catalog is over 1 MB, more than a pipe
# holds, so the survey can't end before the command does.
survey_during() {
  galaxy 1 "$count" > stars.csv
  touch -t 202001010000 stars.csv
  { eval "$from" 2> report && echo 0 > code || echo $? > code; } |
    { read -r headings; read -r row; eval "$1"; cat > rest; }
}

status=0
for count in 18000 500000; do  # A small file is read in order, and a large one is cut up.
  for from in 'survey stars.csv' 'survey - < stars.csv' 'survey - <> stars.csv' \
    '{ read -r title; survey -; } < stars.csv'
  do
    for change in \
      'galaxy 9 "$count" 1<> stars.csv' \
      'galaxy 9 1 1<> stars.csv' \
      'echo 9,2,3,4,5,6,7 >> stars.csv' \
      ': > stars.csv'
    do
      survey_during "$change"
      if [ "$(cat code)" -ne 2 ] || grep -q cataloged report; then
        echo "not noticed, with $count stars from $from: $change"
        status=1
      fi
    done

    # These leave the file that's being read as it was.
    survey_during 'chmod 600 stars.csv; galaxy 9 1 > new; mv new stars.csv'
    test "$(cat code)" -eq 0
    test "$(wc -l < rest)" -eq $((count - 1))
  done
done
exit "$status"
