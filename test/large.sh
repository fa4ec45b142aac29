#!/bin/sh
# Runs the built program, $PROGRAM, on maps far too large to try every combination of, and checks
# answers that are known from elsewhere.
set -eu

. "$(dirname "$0")/helpers.sh"

# Prints a grid of $1 rows and $2 columns. The places that match $3 are kept. The ducts down the
# first and last columns are cut with a chance of $4, and the rest half of the time.
grid() {
  awk -v rows="$1" -v columns="$2" -v kept="$3" -v side="$4" 'BEGIN {
    for (r = 0; r < rows; r++) for (c = 0; c < columns; c++) {
      here = r "/" c
      print (here ~ kept ? "keep" : "place"), here
      if (c > 0) print "duct", "west-of-" here, r "/" (c - 1), here, 0.5
      if (r > 0) print "duct", "north-of-" here, (r - 1) "/" c, here, (c % (columns - 1) ? 0.5 : side)
    }
  }'
}

# A 10 by 10 grid has 180 ducts. With 81 cut, the survivors are its spanning trees (OEIS A007341).
# Only its four corners can be cut off by two ducts.
grid 10 10 . 0.5 | "$PROGRAM" - > out
expect_line out '^ +81 +5,694,319,004,079,097,795,957,215,725,765,328,371,712,000 '
expect_line out '^ +82 +0 '
expect_line out '^Smallest separating cuts \(2 ducts each, 4 in all\)$'
expect_line out '^  west-of-0/1 north-of-1/0$'

# An 8 by 9 grid is its own dual, so it's crossed the long way exactly half of the time. A direct
# trench that's cut a tenth of the time wins back nine tenths of the other half.
{
  grid 8 9 '^0/[08]$' 0
  echo 'trench direct 0/0 0/8 10% 1000'
  for column in 1 2 3 4 5 6 7; do echo "trench across-$column 0/$column 7/$column 10% 10"; done
} | "$PROGRAM" - --budget 1000 > out
expect_line out '^  Connected, exactly: +0\.5$'
expect_line out '^Recommended within .*: direct,'
expect_line out '^  Improvement, exactly: +0\.45$'

# The same crossing can be asked of a map that keeps every place.
grid 8 9 . 0 | "$PROGRAM" - --keep 0/8 --keep 0/0 > out
expect_line out '^Must stay connected: 0/0 0/8$'
expect_line out '^  Connected, exactly: +0\.5$'

# An 8 by 8 grid with its corners kept is cheap, and gets no warning.
grid 8 8 '^[07]/[07]$' 0.5 | "$PROGRAM" - > out 2> err
test ! -s err

# A 10 by 30 grid would take minutes, so its warning has to come first. The run is then stopped.
grid 10 30 '^[09]/(0|29)$' 0.5 > long.map
stop_at_warning 10 long.map
expect_line err '^fibercuts: the sweep has to track 10 boundary points'

# Any two ducts separate a ring of 1,000 halls, and all 499,500 pairs are listed.
awk 'BEGIN { for (i = 0; i < 1000; i++) print "keep " i "\nduct d" i, i, (i + 1) % 1000, "0.01%" }' \
  | "$PROGRAM" - > out
expect_line out '^Smallest separating cuts \(2 ducts each, 499,500 in all\)$'
test "$(grep '^  d' out | sort -u | wc -l)" -eq 499500

# A grid of 6 by 14 crossings, with two manholes along each street and a trench over its middle.
awk '
  function street(from, to, side) {
    print "place", to side 1, to side 2
    print "duct", from "-" to side 1, from, to side 1, "0.5%"
    print "duct", to side 1 "-" to side 2, to side 1, to side 2, "0.5%"
    print "duct", to side 2 "-" to, to side 2, to, "0.5%"
  }

  BEGIN {
    for (r = 0; r < 6; r++) for (c = 0; c < 14; c++) {
      here = r "/" c
      print (r % 5 == 0 && c % 13 == 0 || r == 3 && c % 3 == 1 ? "keep" : "place"), here
      if (c > 0) street(r "/" (c - 1), here, "w")
      if (r > 0) street((r - 1) "/" c, here, "n")
    }
    print "trench link 3/1 3/10 1% 50000\nbudget 50000"
  }' > streets.map
timeout 30 "$PROGRAM" streets.map --max-cuts 0 > out
expect_line out '^ +1 +link .* yes +9\.995e-8 +9\.212e-4$'

# This is the report from before tours were refined, when the trench made the sweep far wider.
expect_checksum out '199897212 236973'
