// Plans canals, rivers, polders and staircases of pumps whose answers are known, each within a time
// limit. Each takes under a second, but would take far longer if the work grew with the square of
// its size.
#include "builder.h"
#include <sys/time.h>

// The library is meant for networks of up to LARGE junctions and PUMPS pumps, and accepts more.
enum { LARGE = 10000, VERY_LARGE = 100000, PUMPS = 500, MOST_SECONDS = 10 };

// Plans what has been added. If that takes too much of the processor's time, a signal ends the
// program.
static watershares_Plan plan_within(int seconds, const char *name) {
  fprintf(stderr, "Planning %s\n", name);
  struct itimerval limit = {.it_value = {.tv_sec = seconds}};
  CHECK(setitimer(ITIMER_VIRTUAL, &limit, NULL) == 0);
  return plan_network();
}

static watershares_Plan plan_in_time(const char *name) { return plan_within(MOST_SECONDS, name); }

static void test_a_rank_for_each_well(void) {
  for (int at = 0; at < VERY_LARGE; at++) {
    add_request(add_junction(99999), 100000, at);
    if (at > 0) add_link(at - 1, at, 0);
  }

  watershares_Plan plan = plan_in_time("wells that each fall just short, with a rank for each");
  for (int at = 0; at < VERY_LARGE; at++) CHECK(plan.deliveries.data[at] == 99999);
  watershares_drop_Plan(&plan);
}

static void test_a_dry_canal_with_side_ditches(void) {
  int64_t river = add_junction(10), last = river;
  add_request(river, 10, 1);
  while (junction_count + 2 <= VERY_LARGE) {
    int64_t next = add_junction(0), ditch = add_junction(0);
    add_link(last, next, 100);
    add_link(ditch, next, 5);
    add_request(next, 5, 2);
    last = next;
  }

  watershares_Plan plan = plan_in_time("a dry canal that ditches drain into");
  CHECK(plan.shortfalls.size == VERY_LARGE / 2 - 1 && plan.bottlenecks.size == 1);
  const watershares_Bottleneck *limit = &plan.bottlenecks.data[0];
  CHECK(limit->links.size == 0 && limit->inflows.size == 1 && limit->inflows.data[0] == river);
  watershares_drop_Plan(&plan);
}

static void test_a_canal_that_narrows(void) {
  add_junction(INT64_MAX);
  for (int at = 1; at < VERY_LARGE; at++) {
    add_request(add_junction(0), 20, 1);
    add_link(at - 1, at, 10 * (VERY_LARGE - at));
  }

  watershares_Plan plan = plan_in_time("a canal that narrows, and is full all the way");
  CHECK(plan.shortfalls.size == VERY_LARGE - 1);
  for (int at = 0; at < VERY_LARGE - 1; at++) {
    const watershares_Bottleneck *limit =
        &plan.bottlenecks.data[plan.shortfalls.data[at].bottleneck];
    CHECK(plan.deliveries.data[at] == 10);
    CHECK(limit->inflows.size == 0 && limit->links.size == 1 && limit->links.data[0] == at);
  }

  watershares_drop_Plan(&plan);
}

static void test_dry_rivers_with_many_outlets(void) {
  int64_t north = add_junction(10), south = add_junction(10);
  add_request(north, 10, 1);
  add_request(south, 10, 1);
  for (int at = 0; junction_count + 2 <= VERY_LARGE; at++) {
    int64_t polder = add_junction(2), fallow = add_junction(0);
    add_link(north, polder, 9);
    if (at % 2) add_link(south, polder, 9);
    add_link(south, fallow, 0);
    add_request(polder, 5, 2);
  }

  watershares_Plan plan = plan_in_time("two dry rivers, with many polders that each have a well");
  CHECK(plan.shortfalls.size == VERY_LARGE / 2 - 1);
  for (size_t at = 0; at < plan.shortfalls.size; at++) {
    watershares_Shortfall shortfall = plan.shortfalls.data[at];
    const watershares_Bottleneck *limit = &plan.bottlenecks.data[shortfall.bottleneck];
    CHECK(shortfall.missing == 3 && limit->links.size == 0 && limit->inflows.size == 2 + at % 2);
  }

  watershares_drop_Plan(&plan);
}

static watershares_Plan plan_sources_in_a_row(int64_t dike) {
  for (int at = 0; at < LARGE; at++) {
    add_source((watershares_Junction){.inflow = 10, .order = at, .reserve = 4, .reserve_rank = 1});
    add_request(at, dike, 1);
    add_request(at, 2, 2);
    if (at > 0) add_two_way_link(at - 1, at, INT64_MAX);
  }

  return plan_in_time("sources in a row, each with its own order and a reserve");
}

static void test_sources_with_enough_plain_water(void) {
  watershares_Plan plan = plan_sources_in_a_row(3);
  CHECK(plan.shortfalls.size == 0);
  for (int at = 0; at < LARGE; at++) {
    CHECK(plan.intakes.data[at] == (at < 8333 ? 6 : at == 8333 ? 2 : 0));
    CHECK(plan.reserve_intakes.data[at] == 0);
  }

  watershares_drop_Plan(&plan);
}

static void test_sources_whose_reserves_are_needed(void) {
  watershares_Plan plan = plan_sources_in_a_row(7);
  CHECK(plan.bottlenecks.size == 1);
  const watershares_Bottleneck *limit = &plan.bottlenecks.data[0];
  CHECK(limit->cause == watershares_Cause_held_in_reserve && limit->links.size == 0);
  CHECK(limit->inflows.size == 2500 && limit->reserves.size == 7500);
  for (int at = 0; at < LARGE; at++) {
    CHECK(plan.deliveries.data[2 * at] == 7 && plan.deliveries.data[2 * at + 1] == 0);
    CHECK(plan.intakes.data[at] == (at < 2500 ? 10 : 6));
    CHECK((at < 2500 ? limit->inflows.data[at] : limit->reserves.data[at - 2500]) == at);
  }

  watershares_drop_Plan(&plan);
}

static void test_a_canal_with_pumps_along_it(void) {
  add_junction(INT64_MAX);
  for (int at = 1; at < LARGE; at++) {
    add_request(add_junction(0), 1, 0);
    add_link(at - 1, at, 5000);
  }

  for (int at = 20; at < LARGE; at += 20) add_pump(0, at, INT64_MAX);

  watershares_Plan plan = plan_in_time("a canal that pumps top up along its way");
  CHECK(plan.shortfalls.size == 0 && plan.flows.size == LARGE - 1 + 499);
  int64_t pumped = 0;
  for (size_t at = LARGE - 1; at < plan.flows.size; at++) pumped += plan.flows.data[at];
  CHECK(pumped == 4999);
  watershares_drop_Plan(&plan);
}

// The canal feeds each step a little, and water from each passes one more pump than that from the
// step above. So there are as many prices as there can be, and each takes a round of its own.
static void test_a_staircase_of_pumps(void) {
  int64_t top = add_junction(0);
  for (int at = 0; at < PUMPS; at++) add_pump(add_junction(0), at, INT64_MAX);

  int64_t last = add_junction(INT64_MAX);
  for (; junction_count < LARGE; last++) add_link(last, add_junction(0), INT64_MAX);
  for (int at = PUMPS; at >= 0; at--) add_link(last, at, 20);
  add_request(top, 20 * PUMPS + 5, 0);

  watershares_Plan plan = plan_in_time("a staircase of pumps, with an inlet on every step");
  CHECK(plan.shortfalls.size == 0);
  for (int at = 0; at < PUMPS; at++) CHECK(plan.flows.data[at] == 20 * (PUMPS - 1 - at) + 5);
  watershares_drop_Plan(&plan);
}

typedef enum { AS_GIVEN, REVERSED, SHUFFLED } Listing;

static void swap_links(size_t a, size_t b) {
  watershares_Link first = links[a];
  links[a] = links[b];
  links[b] = first;
}

static void list_links(Listing listing) {
  for (size_t at = 0; at < link_count; at++) {
    if (listing == REVERSED && at < link_count / 2) swap_links(at, link_count - 1 - at);
    if (listing == SHUFFLED) swap_links(at, below(at + 1));
  }
}

static void add_river(int count) {
  for (int at = 0; at < count; at++) {
    add_junction(at % 2 ? 0 : 1000);
    if (at > 0) add_link(at - 1, at, INT64_MAX);
  }
}

static void test_a_river_with_a_request_at_its_mouth(Listing listing, int count, int seconds) {
  add_river(count);
  add_request(count - 1, 1000000000, 0);
  list_links(listing);

  watershares_Plan plan = plan_within(seconds, "a river with a request at its mouth");
  CHECK(plan.deliveries.data[0] == 500 * count && plan.bottlenecks.size == 1);
  const watershares_Bottleneck *limit = &plan.bottlenecks.data[0];
  CHECK(limit->links.size == 0 && (int)limit->inflows.size == count / 2);
  for (int at = 0; at < count / 2; at++) CHECK(limit->inflows.data[at] == 2 * at);
  watershares_drop_Plan(&plan);
}

static void test_a_river_with_its_first_rank_at_its_mouth(Listing listing) {
  add_river(LARGE);
  for (int at = 0; at < LARGE; at++) add_request(at, 10000, 4 - at / 2500);
  list_links(listing);

  watershares_Plan plan = plan_within(1, "a river with its first rank at its mouth");
  for (int at = 0; at < LARGE; at++) CHECK(plan.deliveries.data[at] == (at < 7500 ? 0 : 2000));
  watershares_drop_Plan(&plan);
}

static void add_widening_canal(int count) {
  for (int at = 0; at < count; at++) {
    add_request(add_junction(at % 7 ? 0 : 5), 1000, at);
    if (at > 0) add_two_way_link(at - 1, at, 10 * at);
  }
}

static void test_a_widening_canal(Listing listing, int count, int seconds) {
  add_widening_canal(count);
  list_links(listing);

  // Each request in turn gets what its canal adds, and its own well, until the water is gone.
  watershares_Plan plan = plan_within(seconds, "a widening canal with wells along it");
  int64_t left = 5 * ((count + 6) / 7);
  for (int at = 0; at < count; at++) {
    int64_t most = at % 7 ? 10 : 15;
    CHECK(plan.deliveries.data[at] == (left < most ? left : most));
    left -= plan.deliveries.data[at];
  }

  CHECK(count != LARGE || (plan.deliveries.data[665] == 15 && plan.deliveries.data[666] == 5));
  watershares_drop_Plan(&plan);
}

static void test_a_widening_canal_with_bypasses(Listing listing) {
  add_widening_canal(LARGE);
  for (int at = 10; at < LARGE; at++) add_two_way_link(at - 10, at, 2);
  list_links(listing);

  watershares_Plan plan = plan_within(5, "a widening canal with bypasses");
  const int64_t first[] = {17, 12, 12, 12, 12, 12, 12, 17, 12, 12, 10, 10};
  for (size_t at = 0; at < COUNT(first); at++) CHECK(plan.deliveries.data[at] == first[at]);
  int64_t total = 0;
  for (int at = 0; at < LARGE; at++) total += plan.deliveries.data[at];
  CHECK(total == 7145);
  watershares_drop_Plan(&plan);
}

static void test_ordered_sources_with_far_reaching_links(Listing listing) {
  for (int at = 0; at < LARGE; at++) {
    add_source((watershares_Junction){.inflow = 100, .order = at});
    add_request(at, 10, 1);
    if (at > 0) add_link(at - 1, at, 30 * at);
  }

  for (int at = 0; at < LARGE; at++) add_two_way_link(at, 37 * at % LARGE, 1);
  for (int at = 0; at < LARGE - 1; at++) add_link(LARGE - 1, at, 3);
  list_links(listing);

  watershares_Plan plan = plan_within(5, "sources in order, with narrow links that reach far");
  const int64_t *intakes = plan.intakes.data;
  CHECK(plan.shortfalls.size == 0 && intakes[0] == 40 && intakes[1] == 42 && intakes[2408] == 36);
  for (int at = 2409; at < LARGE; at++) CHECK(intakes[at] == 0);
  watershares_drop_Plan(&plan);
}

// All the side links are needed, and the widest that's left is always the one nearest the head.
static void test_a_canal_that_feeds_another_at_each_junction(Listing listing) {
  int64_t length = VERY_LARGE / 2, total = 0;
  for (int at = 0; at < length; at++) {
    int64_t feeder = add_junction(at == 0 ? INT64_MAX : 0), side = add_junction(0);
    add_link(feeder, side, length - at);
    total += length - at;
    if (at == 0) continue;

    add_two_way_link(feeder - 2, feeder, INT64_MAX);
    add_link(side - 2, side, INT64_MAX);
  }

  add_request(VERY_LARGE - 1, 2 * total, 0);
  list_links(listing);

  watershares_Plan plan = plan_in_time("a canal that feeds another at each junction");
  CHECK(plan.deliveries.data[0] == total && (int)plan.bottlenecks.data[0].links.size == length);
  watershares_drop_Plan(&plan);
}

static void test_polders_between_two_dry_canals(Listing listing) {
  int64_t length = VERY_LARGE / 3, north = 0, south = length + 1;
  for (int at = 0; at <= 2 * length; at++) {
    bool is_head = at == north || at == south;
    add_request(add_junction(is_head ? 10 : 0), is_head ? 10 : 0, 1);
    if (!is_head) add_link(at - 1, at, 100);
  }

  for (int at = 0; at < length; at++) {
    int64_t polder = add_junction(2);
    add_link(north + length, polder, 9);
    add_link(south + at, polder, 9);
    add_request(polder, 5, 2);
  }

  list_links(listing);
  watershares_Plan plan = plan_within(3, "polders between a dry canal and the end of another");
  CHECK((int)plan.bottlenecks.size == length);
  for (int at = 0; at < length; at++) CHECK(plan.bottlenecks.data[at].inflows.size == 3);
  watershares_drop_Plan(&plan);
}

int main(void) {
  test_a_rank_for_each_well();
  test_a_dry_canal_with_side_ditches();
  test_a_canal_that_narrows();
  test_dry_rivers_with_many_outlets();
  test_sources_with_enough_plain_water();
  test_sources_whose_reserves_are_needed();
  test_a_canal_with_pumps_along_it();
  test_a_staircase_of_pumps();

  for (Listing listing = AS_GIVEN; listing <= SHUFFLED; listing++) {
    test_a_river_with_a_request_at_its_mouth(listing, LARGE, 1);
    test_a_river_with_a_request_at_its_mouth(listing, VERY_LARGE, 10);
    test_a_river_with_its_first_rank_at_its_mouth(listing);
    test_a_widening_canal(listing, LARGE, 1);
    test_a_widening_canal(listing, 30000, 10);
    test_a_widening_canal_with_bypasses(listing);
    test_ordered_sources_with_far_reaching_links(listing);
    test_a_canal_that_feeds_another_at_each_junction(listing);
    test_polders_between_two_dry_canals(listing);
  }
}
