# What large.sh and plan.sh share. This file has no #! line, so it isn't run as a test.

# Checks that some line of the file $1 matches $2.
expect_line() {
  grep -qE -- "$2" "$1" || { echo "no line of $1 matches '$2'"; exit 1; }
}

# Checks that cksum prints $2, a checksum and a size, for the report in the file $1.
#
# These reports are too long to write out. Each checksum is of what the program printed before it
# was made quick on that map, when it took 50 s or more. So it shows that the shortcuts change
# no byte of the report, but it isn't an answer that's known from elsewhere.
#
# If one fails, don't just paste in the new checksum. Build the last commit that passed, run both
# programs on that map, and compare their reports. (Run by hand in an empty folder, with PROGRAM set,
# the script leaves the map and the report there.) Replace the checksum only if every difference is
# one that you meant, such as new wording, and say so in the commit. A changed figure is a bug.
expect_checksum() {
  found=$(cksum < "$1")
  [ "$found" = "$2" ] || { echo "the checksum of $1 is '$found', not '$2': see test/helpers.sh"; exit 1; }
}

# Starts the program with the arguments after $1, waits up to $1 seconds for a warning in the file
# err, and then stops it. Fails if the run had ended by itself.
stop_at_warning() {
  seconds=$1
  shift
  rm -f err
  "$PROGRAM" "$@" > out 2> err &
  running=$!
  for _ in $(seq $((seconds * 10))); do
    if [ -s err ]; then break; fi
    sleep 0.1
  done
  kill "$running" || return 1
  wait "$running" || true
}
