#!/bin/sh
# Checks that the built program, $PROGRAM, plans in under a minute when the costs vary widely. Run
# it by hand, on four idle cores.
set -eu

# Prints the campus of test/scattered.map with twenty other trenches, drawn from the seed $1. They
# cost from 5 to 200 thousand euros, and the budget buys the three dearest.
campus() {
  awk -v seed="$1" '
    function below(n) { seed = seed * 16807 % 2147483647; return seed % n }
    $1 == "trench" {
      a = below(60); $3 = "p" a; $4 = "p" (a + 1 + below(59)) % 60
      $6 = int(5 * 40 ^ (below(1000) / 1000)) * 1000
    }
    $1 != "budget" { print }' "$(dirname "$0")/../test/scattered.map"
}

for seed in 1 2 3 4 5 6 7 8; do
  budget=$(campus $seed | awk '$1 == "trench" { print $6 }' | sort -n | tail -3 | awk '{ sum += $1 } END { print sum }')
  campus $seed | timeout 60 "$PROGRAM" - --plan --budget "$budget" 2> /dev/null | grep '^Plan within .*, for ' \
    || { echo "seed $seed got no plan in a minute"; exit 1; }
done
