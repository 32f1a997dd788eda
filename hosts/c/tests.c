// Tests what only a caller in C can see: the layout of its data, its failures and its threads.
#include "check.h"
#include <pthread.h>
#include <string.h>

#define CHECK_LIST(list, ...) \
  do { \
    const int64_t expected[] = {__VA_ARGS__}; \
    CHECK((list).size == COUNT(expected)); \
    CHECK(memcmp((list).data, expected, sizeof expected) == 0); \
  } while (0)

static watershares_Junction junctions[] = {{.inflow = 100}, {.inflow = 0}, {.inflow = 0}};

static watershares_Link links[] = {
    {.from = 0, .to = 1, .capacity = 10, .direction = watershares_Direction_one_way},
    {.from = 2, .to = 0, .capacity = INT64_MAX, .direction = watershares_Direction_two_way},
};

static const watershares_Network network = {
    .junctions = {.data = junctions, .size = COUNT(junctions)},
    .links = {.data = links, .size = COUNT(links)},
};

static void test_a_shortage(void) {
  const watershares_Request requests[] = {
      {.junction = 2, .amount = 80, .rank = 2},
      {.junction = 1, .amount = 25, .rank = 1},
      {.junction = 0, .amount = 40, .rank = 2},
  };

  watershares_PlanOrProblem result =
      watershares_allocate(&network, (watershares_RequestSlice){requests, COUNT(requests)});
  CHECK(result.kind == watershares_PlanOrProblem_ok);
  CHECK_LIST(result.ok.deliveries, 60, 10, 30);
  CHECK_LIST(result.ok.flows, 10, -60);
  CHECK_LIST(result.ok.intakes, 100, 0, 0);

  CHECK(result.ok.shortfalls.size == 3 && result.ok.bottlenecks.size == 2);
  watershares_Shortfall behind_pump = result.ok.shortfalls.data[1];
  CHECK(behind_pump.request == 1 && behind_pump.missing == 15);
  const watershares_Bottleneck *pump = &result.ok.bottlenecks.data[behind_pump.bottleneck];
  CHECK(pump->cause == watershares_Cause_full_links && pump->inflows.size == 0);
  CHECK_LIST(pump->links, 0);
  watershares_drop_Plan(&result.ok);
}

static void test_empty_lists_may_be_null(void) {
  const watershares_Network nothing = {0};
  watershares_PlanOrProblem result = watershares_allocate(&nothing, (watershares_RequestSlice){0});
  CHECK(result.kind == watershares_PlanOrProblem_ok);
  CHECK(result.ok.deliveries.size == 0 && result.ok.flows.size == 0);
  watershares_drop_Plan(&result.ok);
}

static void test_a_refusal(void) {
  const watershares_Request requests[] = {{.junction = 0}, {.junction = 3}};
  watershares_PlanOrProblem result =
      watershares_allocate(&network, (watershares_RequestSlice){requests, COUNT(requests)});
  CHECK(result.kind == watershares_PlanOrProblem_failed);
  CHECK(result.failed.kind == watershares_Problem_request_from_nowhere);
  CHECK(result.failed.request_from_nowhere == 1);

  const char *expected = "request 1 names a junction that doesn't exist";
  watershares_Text message = watershares_describe(&result.failed);
  CHECK(message.size == strlen(expected) && memcmp(message.data, expected, message.size) == 0);
  watershares_drop_Text(&message);
}

static void *plan_repeatedly(void *unused) {
  for (int round = 0; round < 1000; round++) test_a_shortage();
  return unused;
}

static void test_threads_can_share_a_network(void) {
  pthread_t threads[4];
  for (size_t i = 0; i < COUNT(threads); i++) {
    CHECK(pthread_create(&threads[i], NULL, plan_repeatedly, NULL) == 0);
  }

  for (size_t i = 0; i < COUNT(threads); i++) CHECK(pthread_join(threads[i], NULL) == 0);
}

int main(void) {
  test_a_shortage();
  test_empty_lists_may_be_null();
  test_a_refusal();
  test_threads_can_share_a_network();
  puts("The C tests passed.");
}
