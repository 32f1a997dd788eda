// Plans large networks of several shapes, and prints how long each took. The library checks every
// plan's balance, limits and priorities itself, and aborts if one is wrong.
//
// Usage: large JUNCTIONS [savings]
//
// With `savings`, there's more water, and each source has its own order and a reserve.
#include "builder.h"
#include <time.h>

typedef enum { CHAIN, TREE, GRID } Shape;
typedef enum { FOUR_RANKS, A_RANK_EACH, UPSTREAM_FIRST } Ranking;

typedef struct {
  const char *name;
  Shape shape;
  int inflow_every;  // One junction in this many has an inflow. With 0, only the first has.
  Ranking ranking;
  int64_t widest;    // The largest capacity. Requests go up to 1,000.
} Scenario;

static const Scenario scenarios[] = {
    {"one long canal", CHAIN, 0, FOUR_RANKS, 1000000000},
    {"one long canal that runs dry", CHAIN, 0, UPSTREAM_FIRST, 1000000000},
    {"one long canal with many intakes", CHAIN, 10, FOUR_RANKS, 20000},
    {"branching canals", TREE, 0, FOUR_RANKS, 1000000},
    {"branching canals with many intakes", TREE, 10, FOUR_RANKS, 20000},
    {"branching ditches, a rank for each", TREE, 10, A_RANK_EACH, 100},
    {"a grid", GRID, 0, FOUR_RANKS, 1000000000},
    {"a grid with many intakes", GRID, 10, FOUR_RANKS, 3000},
    {"a grid with many intakes, a rank for each", GRID, 10, A_RANK_EACH, 3000},
    {"a wide grid with an intake everywhere", GRID, 1, FOUR_RANKS, 1000000},
};

static void add_random_link(int64_t from, int64_t to, int64_t widest) {
  if (below(2)) {
    add_two_way_link(from, to, 1 + below(widest));
  } else {
    add_link(from, to, 1 + below(widest));
  }
}

static void lay_links(const Scenario *scenario, int64_t count) {
  int64_t width = 1;
  while (width * width < count) width++;

  for (int64_t to = 1; to < count; to++) {
    if (scenario->shape != GRID || to % width != 0) {
      add_random_link(scenario->shape == TREE ? below(to) : to - 1, to, scenario->widest);
    }

    if (scenario->shape == GRID && to >= width) add_random_link(to - width, to, scenario->widest);
  }
}

static void run(const Scenario *scenario, int64_t count, bool has_savings) {
  // The inflows come to about 60% of what's requested.
  int64_t spacing = scenario->inflow_every ? scenario->inflow_every : count;
  for (int64_t at = 0; at < count; at++) {
    add_junction(at % spacing == 0 ? spacing * (200 + below(200)) : 0);
    int64_t amount = 1 + below(1000);
    int64_t rank = scenario->ranking == UPSTREAM_FIRST ? at
                   : scenario->ranking == FOUR_RANKS   ? below(4)
                                                       : below(1000000000);
    add_request(at, amount, rank);
  }

  for (int64_t at = 0; has_savings && at < count; at += spacing) {
    junctions[at].reserve = junctions[at].inflow;
    junctions[at].inflow *= 2 + below(2);
    junctions[at].reserve_rank = requests[below(4)].rank;
    junctions[at].order = below(1000000000);
  }

  lay_links(scenario, count);

  clock_t start = clock();
  watershares_Plan plan = plan_network();
  double seconds = (double)(clock() - start) / CLOCKS_PER_SEC;
  CHECK(has_savings || plan.shortfalls.size > 0);
  printf("%7.3f s %7zu bottlenecks  %s\n", seconds, plan.bottlenecks.size, scenario->name);
  watershares_drop_Plan(&plan);
}

int main(int argc, char **argv) {
  CHECK((argc == 2 || argc == 3) && atoll(argv[1]) >= 100);
  for (size_t i = 0; i < COUNT(scenarios); i++) run(&scenarios[i], atoll(argv[1]), argc == 3);
}
