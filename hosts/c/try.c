// Runs the README's example of watershares_TRY, which test/hosts.sh copies to try_example.h.
#include "check.h"
#include <inttypes.h>

static watershares_Junction river = {.inflow = 30};
static const watershares_Network network = {.junctions = {.data = &river, .size = 1}};

static const watershares_Request dike = {.junction = 0, .amount = 40, .rank = 1};
static const watershares_RequestSlice requests = {&dike, 1};

int main(void) {
#include "try_example.h"
  CHECK(heap.size == 0);
}
