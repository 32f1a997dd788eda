# What the scripts that limit a plan's cost share. It has no #! line, so it isn't run as a test.

# Usage: measure WORKLOAD...
#
# Plans each workload, which is a call of a function in src/workloads.tests with no spaces in it,
# and fails unless all of them get a plan. It prints a line for each, with five fields: the call,
# the items in its input, the items in its bottlenecks' lists, its units of work, and the most bytes
# that it held. stet counts these exactly, so they're the same on every machine.
measure() {
  printf 'sizes_planned(%s)\n' "$@" | stet eval src/workloads.tests --cost --for 20m |
    awk -v expected=$# '
      /^sizes_planned\(.* => \([0-9]+, [0-9]+\)$/ {
        call = $0
        gsub(/^sizes_planned\(|\) => .*| /, "", call)
        given = substr($(NF - 1), 2) + 0
        listed = $NF + 0
        next
      }
      /^ *cost: [0-9]+ units of work, and [0-9]+ bytes/ && call {
        print call, given, listed, $2, $7
        measured++
        call = ""
        next
      }
      { print > "/dev/stderr" }
      END {
        printf "%d of %d workloads were measured.\n", measured, expected > "/dev/stderr"
        exit (measured != expected)
      }'
}
