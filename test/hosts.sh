#!/bin/sh
set -eu

# Builds the library for C, and runs the programs that call it. It runs in the package's folder.
stet build --lib c watershares.stet -o dist/c

# Usage: compile NAME [FOLDER]
compile() {
  cc -O2 -Wall -Wextra -Werror -iquote dist/c "${2:-hosts/c}/$1.c" \
    dist/c/libwatershares.a -pthread -o "dist/$1"
}

compile tests
dist/tests

# Callers will copy the README's example, so it has to work.
sed -n '/^```c$/,/^```$/p' README.md | sed '/^```/d' > dist/example.c
compile example dist
[ "$(dist/example)" = "The dike gets 30, because link 0 is full." ]

# Its second example is a fragment, which hosts/c/try.c includes.
sed -n '/^```c try$/,/^```$/p' README.md | sed '/^```/d' > dist/c/try_example.h
compile try
output=$(dist/try)
[ "$output" = "The dike gets 30." ]

compile planner
dist/planner > dist/planner.txt
diff hosts/c/planner.expected dist/planner.txt
dist/planner 0 | grep -q "the river has no more to give"

# A full river gives everything, and with a low one the first rank needs the lake's reserve.
dist/planner 9000 | grep -q "^lake  *600  *0  *0  *450$"
dist/planner 2200 | grep -q "^lake  *600  *300  *150  *300$"

status=0
message=$(dist/planner -1 2>&1) || status=$?
[ "$status: $message" = "1: Can't plan: junction 0 has a negative inflow" ]

compile large
dist/large 100000
dist/large 10000 savings

compile time_limits
dist/time_limits

compile wells
dist/wells 10000 0
dist/wells 4000 4
