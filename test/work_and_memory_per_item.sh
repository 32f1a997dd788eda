#!/bin/sh
set -eu
. test/measure.sh

# Checks what it costs to plan drawn canals of up to 4,800 junctions, whose junctions and links come
# in any order. A plan may take 1.3 times the memory that its bottlenecks' lists hold, and 1,000
# bytes for each item of its input. Its work is limited for each item of both.
most_work=20000

costs=$(measure $(for seed in $(seq 0 599); do
  echo "wells_in_any_order($seed) shortcuts_in_any_order($seed) side_links_in_any_order($seed)"
done))

echo "$costs" | awk -v most_work=$most_work '
  { call = $1; given = $2; listed = $3; work = $4; bytes = $5 }
  bytes > 1.3 * 8 * listed + 1000 * given {
    print call " takes " bytes " bytes, for lists of " 8 * listed
    faults++
  }
  work > most_work * (given + listed) {
    printf "%s takes %d units of work for each item\n", call, work / (given + listed)
    faults++
  }
  END { exit (faults > 0) }'
