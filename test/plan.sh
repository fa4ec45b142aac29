#!/bin/sh
# Runs the built program, $PROGRAM, with --plan on maps of the size that planners have.
set -eu

. "$(dirname "$0")/helpers.sh"

# Prints a campus of 60 scattered places, 12 of them kept, and 100 short ducts. Its $1 trenches join
# any two places, and cost from $2 to $3 thousand euros. Every awk draws the same numbers.
campus() {
  awk -v trenches="$1" -v low="$2" -v high="$3" '
    function below(n) { seed = seed * 16807 % 2147483647; return seed % n }
    function gap(a, b) { return (x[a] - x[b]) ^ 2 + (y[a] - y[b]) ^ 2 }
    function chance() { return below(4) "." (1 + below(9)) "%" }

    # Joins a place to the nearest of the first `count` that it has no duct to.
    function join(a, count,   b, best) {
      best = -1
      for (b = 0; b < count; b++)
        if (b != a && !joined[a, b] && (best < 0 || gap(a, b) < gap(a, best))) best = b
      joined[a, best] = joined[best, a] = 1
      print "duct", "d" ducts++, a, best, chance()
    }

    BEGIN {
      seed = 2027
      for (a = 0; a < 60; a++) {
        x[a] = below(1000); y[a] = below(1000)
        print (a % 5 ? "place" : "keep"), a
        if (a > 0) join(a, a)
      }
      for (a = 59; ducts < 100; a--) join(a, 60)
      for (t = 0; t < trenches; t++) {
        a = below(60); b = (a + 1 + below(59)) % 60; cost = low + below(high - low + 1)
        print "trench", "t" t, a, b, chance(), cost * 1000
      }
    }'
}

# Checks the plan for site.map with a budget for any three trenches, which has to be the trenches $1.
check_plan() {
  budget=$(awk '$1 == "trench" { print $6 }' site.map | sort -n | tail -3 | awk '{ sum += $1 } END { print sum }')
  timeout 60 "$PROGRAM" site.map --plan --budget "$budget" > out 2> err
  expect_line out "^Plan within .*: $1, for "

  # A map in which they're ducts has the same chance and the same smallest cuts.
  awk -v plan=" $1 " '$1 != "trench" { print } index(plan, " " $2 " ") { print "duct", $2, $3, $4, $5 }' \
    site.map | "$PROGRAM" - > dug
  expect_line out "^  Connected with it, exactly: +$(sed -n 's/^  Connected, exactly: *//p' dug)\$"
  expect_line out "^  Smallest cuts with it: +$(sed -n 's/^Smallest separating cuts (\(.*\))/\1/p' dug)\$"
}

# These plans were found by sweeping every allowed set. With like costs there are 1,351 of those.
campus 20 31 40 > site.map
check_plan 't3 t6 t14'
test ! -s err

# The plan for two places, one from each kind of line, is that of a map that keeps just those.
timeout 60 "$PROGRAM" site.map --plan --budget 120000 --keep 37 --keep 5 > out
awk '$1 == "keep" || $1 == "place" { $1 = ($2 == 5 || $2 == 37 ? "keep" : "place") } { print }' site.map \
  | "$PROGRAM" - --plan --budget 120000 > edited
expect_line out '^Plan within .*, for '
cmp out edited

# With unlike costs, the price of the three dearest trenches buys many more of the cheap ones.
campus 20 15 140 > site.map
check_plan 't2 t3 t9 t14 t17'

# With costs from 5 to 200 thousand, it buys up to 15. The limit leaves room for the other scripts,
# which run at the same time.
scattered="$(dirname "$0")/scattered.map"
timeout 120 "$PROGRAM" "$scattered" --plan > out 2> err
expect_line out '^Plan within .*: t0 t1 t2 t5 t6 t8 t9 t10 t13 t14 t16, for €524,000\.00$'

# This is the report from before the search had tight ceilings. It lists the smallest cuts, so it
# also depends on the order of the sweep.
expect_checksum out '60813673 21429'

# A tenant's hall and gate hang off one vault, so only a trench between them helps.
{
  awk 'BEGIN { split("23 72 131 15 54 120 138 31 68 16 82 30 126 140 124 17 117 32 97 34", costs) }
    $1 == "trench" { $6 = costs[++count] * 1000 } { print }' "$scattered"
  printf 'place hall gate\nduct x1 gate p7 1%%\nduct x2 hall p7 1%%\n'
} > site.map

# Checks that the tenant's plan for site.map comes quickly, and begins with $1.
check_tenant() {
  timeout 10 "$PROGRAM" site.map --plan --budget 409000 --keep hall --keep gate --max-cuts 0 > out 2> err
  expect_line out "^Plan within .*: $1"
}

# These two are the reports from before the search could rule out trenches in dead ends.
check_tenant 'none, since no affordable set'
expect_checksum out '3999570441 15371'
echo 'trench direct hall gate 2% 30000' >> site.map
check_tenant 'direct, for'
expect_checksum out '1114810868 15720'

# Checks that site.map gets one line of warning, which matches $1, within 5 s. The run is then stopped.
check_warning() {
  stop_at_warning 5 site.map --plan --budget 10000000 || true  # The run may have ended already.
  expect_line err "$1"
  test "$(wc -l < err)" -eq 1
}

# Forty trenches that are all affordable together get the warning at once, however small the map is.
campus 40 31 40 > site.map
check_warning '^fibercuts: .* may take a lot of time and memory$'
{ echo 'keep a b'; seq 40 | sed 's/.*/trench t& a b 1% 500/'; } > site.map
check_warning '^fibercuts: the plan has to choose among at least 100,000 sets of trenches'
