#!/bin/sh
# The breakdown can go to a file, a pipe or a device, but never where the catalog goes.
. "$(dirname "$0")/helpers.sh"

{ echo "$header"; yes '1,2,3,4,5,6,7' | head -n 50000; } > stars.csv
survey() { tool stars.csv --by l 90 "$@"; }
clash='--breakdown is also'

# These names lead to the same place, though nothing is there yet.
mkdir folder
ln -s folder alias
ln -s catalog.csv soft
refuses 'survey -o folder/catalog.csv --breakdown alias/catalog.csv' "$clash"
refuses 'survey -o catalog.csv --breakdown soft' "$clash"
refuses 'survey -o soft --breakdown "$PWD/catalog.csv"' "$clash"
test ! -e catalog.csv
test -z "$(ls -A folder)"

survey -o catalog.csv --breakdown bins.csv > report
cp catalog.csv original
ln catalog.csv hard
refuses 'survey -o catalog.csv --breakdown soft' "$clash"
refuses 'survey -o catalog.csv --breakdown hard' "$clash"
refuses 'survey --breakdown catalog.csv >> catalog.csv' "$clash"
cmp catalog.csv original

# The stars are more than a pipe holds, so this link is made after the survey has started.
{ cat stars.csv; ln -s late.csv link; } |
  refuses 'tool - --by l 90 -o late.csv --breakdown link' "$clash"
cmp late.csv original

mkfifo pipe
timeout 60 cat pipe > through_pipe &
survey -o catalog.csv --breakdown pipe | cmp - report
wait
cmp bins.csv through_pipe
survey --breakdown /dev/null 2>&1 > /dev/null | cmp - report

# The two options can't share even a device.
refuses 'survey -o /dev/null --breakdown /dev/null' "$clash"

# A breakdown that can't be written is a failure.
refuses 'survey -o catalog.csv --breakdown /dev/full'
