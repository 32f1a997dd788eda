#!/bin/sh
set -eu

# Checks what it costs to plan drawn canals of up to 4,800 junctions, whose junctions and links come
# in any order. A plan may take 1.3 times the memory that its bottlenecks' lists hold, and 1,000
# bytes for each item of its input. Its work is limited for each item of both. stet counts these
# exactly, so this is the same on every machine.
canals=1800
most_work=20000

for seed in $(seq 0 $((canals / 3 - 1))); do
  echo "plan_with_wells($seed)"
  echo "plan_with_shortcuts($seed)"
  echo "plan_with_side_links($seed)"
done | stet eval watershares.stet --cost --for 20m | awk -v canals=$canals -v most_work=$most_work '
  /^plan_with_.* => \([0-9]+, [0-9]+\)$/ {
    call = $1
    given = substr($3, 2) + 0
    listed = $4 + 0
    next
  }
  /^ *cost: [0-9]+ units of work, and [0-9]+ bytes/ && call {
    calls++
    if ($7 > 1.3 * 8 * listed + 1000 * given) {
      print call " takes " $7 " bytes, for lists of " 8 * listed
      faults++
    }
    if ($2 > most_work * (given + listed)) {
      printf "%s takes %d units of work for each item\n", call, $2 / (given + listed)
      faults++
    }
    call = ""
    next
  }
  { print }
  END {
    printf "%d of %d canals were measured, with %d faults.\n", calls, canals, faults
    exit (calls != canals || faults > 0)
  }'
