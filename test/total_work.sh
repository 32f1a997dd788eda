#!/bin/sh
set -eu
. test/measure.sh

# Checks that drawn canals of up to 10,000 junctions are planned in time: half with orders and
# reserves, and half with pumps. This much work takes about 3 s.
#
# Unlike growth_of_work.sh, this doesn't compare two lengths of a canal. Drawn reserves can give
# those quite different bottlenecks.
most_work=10000000000

costs=$(measure $(for seed in $(seq 0 299); do
  echo "canal_with_savings($seed) canal_with_pumps($seed)"
done))

echo "$costs" | awk -v most_work=$most_work '
  { call = $1; work = $4 }
  work > most_work {
    print call " takes " work " units of work"
    faults++
  }
  END { exit (faults > 0) }'
