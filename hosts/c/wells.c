// Plans a row of wells, where each bottleneck lists all that's upstream, and checks that the
// program's resident memory peaks at no more than 1.3 times the size of those lists.
//
// Usage: wells WELLS INLETS
//
// Each well has that many narrow inlets from a river.
#include "builder.h"
#include <sys/resource.h>

static int64_t peak_bytes(void) {
  struct rusage usage;
  CHECK(getrusage(RUSAGE_SELF, &usage) == 0);
#ifdef __APPLE__
  return usage.ru_maxrss;
#else
  return (int64_t)usage.ru_maxrss * 1024;
#endif
}

int main(int argc, char **argv) {
  CHECK(argc == 3);
  int64_t wells = atoll(argv[1]), inlets = atoll(argv[2]);
  for (int64_t at = 0; at < wells; at++) add_request(add_junction(5), 20, 1);
  if (inlets > 0) {
    int64_t river = add_junction(INT64_MAX);
    for (int64_t at = 0; at < wells * inlets; at++) add_link(river, at / inlets, 1);
  }

  for (int64_t at = 1; at < wells; at++) add_link(at - 1, at, INT64_MAX);

  watershares_Plan plan = plan_network();
  int64_t list_bytes = 0;
  CHECK((int64_t)plan.shortfalls.size == wells);
  for (int64_t at = 0; at < wells; at++) {
    const watershares_Bottleneck *limit =
        &plan.bottlenecks.data[plan.shortfalls.data[at].bottleneck];
    int64_t inflows = limit->inflows.size, full = limit->links.size;
    CHECK(plan.deliveries.data[at] == 5 + inlets);
    CHECK(inflows == at + 1 && full == inlets * (at + 1) && limit->reserves.size == 0);
    for (int64_t place = 0; place < inflows; place++) CHECK(limit->inflows.data[place] == place);
    for (int64_t place = 0; place < full; place++) CHECK(limit->links.data[place] == place);
    list_bytes += (inflows + full) * sizeof(int64_t);
  }

  printf("Lists of %.0f MB, and a peak of %.0f MB.\n", list_bytes / 1e6, peak_bytes() / 1e6);
  CHECK(10 * peak_bytes() < 13 * list_bytes);
  watershares_drop_Plan(&plan);
}
