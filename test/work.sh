#!/bin/sh
set -eu

# Checks that drawn canals of up to 10,000 junctions are planned in time: half with orders and
# reserves, and half with pumps. stet counts the work exactly, and this much of it takes about 3 s.
#
# Unlike growth.sh, this doesn't compare two lengths of a canal. Drawn reserves can give those quite
# different bottlenecks.
canals=600
most_work=10000000000

for seed in $(seq 0 $((canals / 2 - 1))); do
  echo "plan_with_savings($seed)"
  echo "plan_with_pumps($seed)"
done | stet eval watershares.stet --cost --for 20m | awk -v canals=$canals -v most_work=$most_work '
  /^plan_with_.* => [0-9]+$/ { call = $1; next }
  /^ *cost: [0-9]+ units of work/ && call {
    calls++
    if ($2 > most_work) {
      print call " takes " $2 " units of work"
      slow++
    }
    call = ""
    next
  }
  { print }
  END {
    printf "%d of %d canals were measured, and %d took too long.\n", calls, canals, slow
    exit (calls != canals || slow > 0)
  }'
