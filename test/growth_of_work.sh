#!/bin/sh
set -eu
. test/measure.sh

# Checks that the work of a plan grows about as its input and its bottlenecks do. Each drawn canal
# is planned at two lengths, and the work for each item may be at most 2.5 times as much in the one
# that's 16 times as long.
costs=$(measure $(for seed in $(seq 0 999); do
  echo "bare_canal($seed,100) bare_canal($seed,1600)"
done))

echo "$costs" | awk '
  { call = $1; work_per_item = $4 / ($2 + $3) }
  NR % 2 == 1 { short_work = work_per_item; next }
  work_per_item > 2.5 * short_work {
    printf "%s takes %.1f times the work for each item\n", call, work_per_item / short_work
    faults++
  }
  END { exit (faults > 0) }'
