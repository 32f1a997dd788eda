// Plans a dry day for a made-up water authority, in liters per second.
//
// Usage: planner [RIVER_INFLOW]
#include "watershares.h"
#include <errno.h>
#include <inttypes.h>
#include <stdio.h>
#include <stdlib.h>

// The library knows everything by its position, so the names stay here.
enum { RIVER, MAIN_CANAL, PEAT_POLDER, SANDY_RIDGE, LAKE, JUNCTIONS };
static const char *junction_names[] = {"river", "main canal", "peat polder", "sandy ridge", "lake"};

enum { RIVER_INLET, POLDER_SLUICE, RIDGE_PUMP, LAKE_CANAL, LINKS };
static const char *link_names[] = {"river inlet", "polder sluice", "ridge pump", "lake canal"};

enum { DIKES, NATURE, WATERWORKS, ORCHARDS, DAIRY, BULBS, REQUESTS };
static const char *request_names[] = {"peat dikes", "nature reserve", "waterworks",
                                      "orchards",   "dairy farms",    "bulb fields"};

static watershares_Junction junctions[JUNCTIONS] = {
    [RIVER] = {.inflow = 5000, .is_source = true, .order = 1},
    [LAKE] = {.inflow = 600, .is_source = true, .order = 2, .reserve = 450, .reserve_rank = 1},
};

static watershares_Link links[LINKS] = {
    [RIVER_INLET] = {.from = RIVER, .to = MAIN_CANAL, .capacity = 7000},
    [POLDER_SLUICE] = {.from = MAIN_CANAL, .to = PEAT_POLDER, .capacity = 4000},
    [RIDGE_PUMP] = {.from = MAIN_CANAL, .to = SANDY_RIDGE, .capacity = 900, .is_pumped = true},
    [LAKE_CANAL] = {.from = MAIN_CANAL, .to = LAKE, .capacity = 1500,
                    .direction = watershares_Direction_two_way},
};

static const watershares_Request requests[REQUESTS] = {
    [DIKES] = {.junction = PEAT_POLDER, .amount = 1800, .rank = 1},
    [NATURE] = {.junction = SANDY_RIDGE, .amount = 700, .rank = 1},
    [WATERWORKS] = {.junction = MAIN_CANAL, .amount = 1100, .rank = 2},
    [ORCHARDS] = {.junction = SANDY_RIDGE, .amount = 500, .rank = 3},
    [DAIRY] = {.junction = PEAT_POLDER, .amount = 2000, .rank = 4},
    [BULBS] = {.junction = LAKE, .amount = 1000, .rank = 4},
};

static void print_bottleneck(const watershares_Bottleneck *bottleneck) {
  if (bottleneck->cause == watershares_Cause_no_source) puts("  no inflow can reach it");
  for (size_t i = 0; i < bottleneck->links.size; i++) {
    printf("  the %s is full\n", link_names[bottleneck->links.data[i]]);
  }

  for (size_t i = 0; i < bottleneck->inflows.size; i++) {
    printf("  the %s has no more to give\n", junction_names[bottleneck->inflows.data[i]]);
  }

  for (size_t i = 0; i < bottleneck->reserves.size; i++) {
    printf("  the %s holds water in reserve\n", junction_names[bottleneck->reserves.data[i]]);
  }
}

static void print_sources(const watershares_Plan *plan) {
  printf("\n%-8s %6s %6s %12s %10s\n", "Source", "Inflow", "Gives", "From reserve", "Holds back");
  for (int i = 0; i < JUNCTIONS; i++) {
    const watershares_Junction *source = &junctions[i];
    if (!source->is_source) continue;

    int64_t reserve = source->reserve < source->inflow ? source->reserve : source->inflow;
    int64_t drawn = plan->reserve_intakes.data[i];
    printf("%-8s %6" PRId64 " %6" PRId64 " %12" PRId64 " %10" PRId64 "\n", junction_names[i],
           source->inflow, plan->intakes.data[i], drawn, reserve - drawn);
  }
}

static void print_plan(const watershares_Plan *plan) {
  printf("%-16s %4s %6s %6s\n", "Request", "Rank", "Asked", "Gets");
  for (int i = 0; i < REQUESTS; i++) {
    printf("%-16s %4" PRId64 " %6" PRId64 " %6" PRId64 "\n", request_names[i], requests[i].rank,
           requests[i].amount, plan->deliveries.data[i]);
  }

  print_sources(plan);
  printf("\n%-19s %8s %6s %6s\n", "Link", "Capacity", "Flow", "Pumped");
  for (int i = 0; i < LINKS; i++) {
    printf("%-19s %8" PRId64 " %6" PRId64 " %6s\n", link_names[i], links[i].capacity,
           plan->flows.data[i], links[i].is_pumped ? "yes" : "no");
  }

  for (size_t i = 0; i < plan->shortfalls.size; i++) {
    watershares_Shortfall shortfall = plan->shortfalls.data[i];
    printf("\n%" PRId64 " short for the %s:\n", shortfall.missing,
           request_names[shortfall.request]);
    print_bottleneck(&plan->bottlenecks.data[shortfall.bottleneck]);
  }
}

static bool parse_amount(const char *text, int64_t *amount) {
  char *end;
  errno = 0;
  *amount = strtoll(text, &end, 10);
  return errno == 0 && end != text && *end == '\0';
}

int main(int argc, char **argv) {
  if (argc > 2 || (argc == 2 && !parse_amount(argv[1], &junctions[RIVER].inflow))) {
    fputs("Usage: planner [RIVER_INFLOW]\n", stderr);
    return 2;
  }

  watershares_Network network = {
      .junctions = {.data = junctions, .size = JUNCTIONS},
      .links = {.data = links, .size = LINKS},
  };

  watershares_PlanOrProblem result =
      watershares_allocate(&network, (watershares_RequestSlice){requests, REQUESTS});
  if (result.kind == watershares_PlanOrProblem_failed) {
    watershares_Text message = watershares_describe(&result.failed);
    fprintf(stderr, "Can't plan: %.*s\n", (int)message.size, message.data);
    watershares_drop_Text(&message);
    return 1;
  }

  print_plan(&result.ok);
  watershares_drop_Plan(&result.ok);
}
