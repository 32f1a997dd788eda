// Plans large networks of several shapes, and prints how long each took. The library checks every
// plan's balance, limits and priorities itself, and aborts if one is wrong.
//
// Usage: large JUNCTIONS [savings]
//
// With `savings`, there's more water, and each source has its own order and a reserve.
#include "check.h"
#include <time.h>

typedef enum { CHAIN, TREE, GRID } Shape;
typedef enum { FOUR_RANKS, A_RANK_EACH, UPSTREAM_FIRST } Ranking;

typedef struct {
  const char *name;
  Shape shape;
  int inflow_every;  // One junction in this many has an inflow. With 0, only the first has.
  Ranking ranking;
  int64_t widest;    // The largest capacity. Requests go up to 1,000.
} Scenario;

static const Scenario scenarios[] = {
    {"one long canal", CHAIN, 0, FOUR_RANKS, 1000000000},
    {"one long canal that runs dry", CHAIN, 0, UPSTREAM_FIRST, 1000000000},
    {"one long canal with many intakes", CHAIN, 10, FOUR_RANKS, 20000},
    {"branching canals", TREE, 0, FOUR_RANKS, 1000000},
    {"branching canals with many intakes", TREE, 10, FOUR_RANKS, 20000},
    {"branching ditches, a rank for each", TREE, 10, A_RANK_EACH, 100},
    {"a grid", GRID, 0, FOUR_RANKS, 1000000000},
    {"a grid with many intakes", GRID, 10, FOUR_RANKS, 3000},
    {"a grid with many intakes, a rank for each", GRID, 10, A_RANK_EACH, 3000},
    {"a wide grid with an intake everywhere", GRID, 1, FOUR_RANKS, 1000000},
};

static watershares_Link random_link(int64_t from, int64_t to, int64_t widest) {
  watershares_Direction direction =
      below(2) ? watershares_Direction_two_way : watershares_Direction_one_way;
  return (watershares_Link){
      .from = from, .to = to, .capacity = 1 + below(widest), .direction = direction};
}

static size_t lay_links(const Scenario *scenario, int64_t count, watershares_Link *links) {
  int64_t width = 1;
  while (width * width < count) width++;

  size_t size = 0;
  for (int64_t to = 1; to < count; to++) {
    if (scenario->shape != GRID || to % width != 0) {
      int64_t from = scenario->shape == TREE ? below(to) : to - 1;
      links[size++] = random_link(from, to, scenario->widest);
    }

    if (scenario->shape == GRID && to >= width) {
      links[size++] = random_link(to - width, to, scenario->widest);
    }
  }

  return size;
}

static void run(const Scenario *scenario, int64_t count, bool has_savings) {
  watershares_Junction *junctions = calloc(count, sizeof *junctions);
  watershares_Link *links = calloc(2 * count, sizeof *links);
  watershares_Request *requests = calloc(count, sizeof *requests);
  CHECK(junctions && links && requests);

  // The inflows come to about 60% of what's requested.
  int64_t spacing = scenario->inflow_every ? scenario->inflow_every : count;
  for (int64_t at = 0; at < count; at++) {
    if (at % spacing == 0) junctions[at].inflow = spacing * (200 + below(200));
    requests[at].junction = at;
    requests[at].amount = 1 + below(1000);
    requests[at].rank = scenario->ranking == UPSTREAM_FIRST ? at
                        : scenario->ranking == FOUR_RANKS   ? below(4)
                                                            : below(1000000000);
  }

  for (int64_t at = 0; has_savings && at < count; at += spacing) {
    junctions[at].reserve = junctions[at].inflow;
    junctions[at].inflow *= 2 + below(2);
    junctions[at].reserve_rank = requests[below(4)].rank;
    junctions[at].order = below(1000000000);
  }

  watershares_Network network = {
      .junctions = {.data = junctions, .size = count},
      .links = {.data = links, .size = lay_links(scenario, count, links)},
  };

  clock_t start = clock();
  watershares_PlanOrProblem result =
      watershares_allocate(&network, (watershares_RequestSlice){requests, count});
  double seconds = (double)(clock() - start) / CLOCKS_PER_SEC;
  CHECK(result.kind == watershares_PlanOrProblem_ok);
  CHECK(has_savings || result.ok.shortfalls.size > 0);
  printf("%7.3f s %7zu bottlenecks  %s\n", seconds, result.ok.bottlenecks.size, scenario->name);

  watershares_drop_Plan(&result.ok);
  free(junctions);
  free(links);
  free(requests);
}

int main(int argc, char **argv) {
  CHECK((argc == 2 || argc == 3) && atoll(argv[1]) >= 100);
  for (size_t i = 0; i < COUNT(scenarios); i++) run(&scenarios[i], atoll(argv[1]), argc == 3);
}
