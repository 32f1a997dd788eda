#!/bin/sh
set -eu

# Checks that the work of a plan grows about as its input and its bottlenecks do. Each drawn canal
# is planned at two lengths, and the work for each item may be at most 2.5 times as much in the one
# that's 16 times as long. stet counts the work exactly, so this is the same on every machine.
canals=1000

for seed in $(seq 0 $((canals - 1))); do
  echo "items_planned($seed, 100)"
  echo "items_planned($seed, 1600)"
done | stet eval watershares.stet --cost --for 20m | awk -v canals=$canals '
  /^items_planned.* => [0-9]+$/ { call = $1 " " $2; items = $4; next }
  /^ *cost: [0-9]+ units of work/ && items {
    work = $2 / items
    items = 0
    if (++calls % 2 == 1) { short_work = work; next }
    if (work > 2.5 * short_work) {
      printf "%s takes %.1f times the work for each item\n", call, work / short_work
      slow++
    }
    next
  }
  { print }
  END {
    printf "%d of %d canals were measured, and %d grew too fast.\n", calls / 2, canals, slow
    exit (calls != 2 * canals || slow > 0)
  }'
