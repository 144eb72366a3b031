# What the shell scripts share. Each starts in an empty folder, with the built program in $PROGRAM.
set -eu

header='x,y,z,vx,vy,vz,luminosity'

# With these options, a catalog has a star file's header.
keep_needed=$(echo ",$header" | sed 's/,/ --keep /g')

tool() { "$PROGRAM" "$@"; }

# Runs a line of shell, and sets `code`. What the line doesn't redirect goes to `output` and `error`.
try() {
  command=$1
  code=0
  (eval "$command") > output 2> error || code=$?
}

# Fails the script, and says what was wrong with the last line that was tried.
wrong() {
  echo "$1: $command" >&2
  exit 1
}

# The line has to exit with 2, and its message has to have any second argument in it.
refuses() {
  try "$1"
  [ "$code" -eq 2 ] || wrong "exit code $code"
  [ $# -eq 1 ] || grep -q -e "$2" error || wrong "no $2 in the message"
}
