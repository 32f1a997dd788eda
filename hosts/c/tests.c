// Tests what only a caller in C can see: the layout of its data, its failures and its threads.
#include "check.h"
#include <pthread.h>
#include <string.h>

#define CHECK_LIST(list, ...) \
  do { \
    const int64_t expected[] = {__VA_ARGS__}; \
    CHECK((list).size == COUNT(expected)); \
    CHECK(memcmp((list).data, expected, sizeof expected) == 0); \
  } while (0)

static watershares_Junction junctions[] = {{.inflow = 100}, {.inflow = 0}, {.inflow = 0}};

static watershares_Link links[] = {
    {.from = 0, .to = 1, .capacity = 10, .direction = watershares_Direction_one_way},
    {.from = 2, .to = 0, .capacity = INT64_MAX, .direction = watershares_Direction_two_way},
};

static const watershares_Network network = {
    .junctions = {.data = junctions, .size = COUNT(junctions)},
    .links = {.data = links, .size = COUNT(links)},
};

static const watershares_Request large_requests[] = {
    {.junction = 2, .amount = 80, .rank = 2},
    {.junction = 1, .amount = 25, .rank = 1},
    {.junction = 0, .amount = 40, .rank = 2},
};

static const watershares_RequestSlice shortage = {large_requests, COUNT(large_requests)};

static void check_the_shortage_plan(watershares_PlanOrProblem result) {
  CHECK(result.kind == watershares_PlanOrProblem_ok);
  CHECK_LIST(result.ok.deliveries, 60, 10, 30);
  CHECK_LIST(result.ok.flows, 10, -60);
  CHECK_LIST(result.ok.intakes, 100, 0, 0);

  CHECK(result.ok.shortfalls.size == 3 && result.ok.bottlenecks.size == 2);
  watershares_Shortfall behind_link = result.ok.shortfalls.data[1];
  CHECK(behind_link.request == 1 && behind_link.missing == 15);
  const watershares_Bottleneck *limit = &result.ok.bottlenecks.data[behind_link.bottleneck];
  CHECK(limit->cause == watershares_Cause_full_links && limit->inflows.size == 0);
  CHECK_LIST(limit->links, 0);
}

static void test_a_shortage(void) {
  watershares_PlanOrProblem result = watershares_allocate(&network, shortage);
  check_the_shortage_plan(result);
  watershares_drop_Plan(&result.ok);
}

static void test_orders_and_reserves(void) {
  watershares_Junction sources[] = {
      {.inflow = 20, .order = 1, .reserve = 20, .reserve_rank = 1},
      {.inflow = 20, .order = 2, .reserve = 20, .reserve_rank = 2},
      {.inflow = 10, .order = 3},
      {.inflow = 0},
  };
  watershares_Link inlets[] = {{.from = 0, .to = 3, .capacity = 99},
                               {.from = 1, .to = 3, .capacity = 99},
                               {.from = 2, .to = 3, .capacity = 99}};
  const watershares_Request requests[] = {{.junction = 3, .amount = 35, .rank = 1},
                                          {.junction = 3, .amount = 25, .rank = 2}};
  const watershares_RequestSlice asked = {requests, COUNT(requests)};
  const watershares_Network lakes = {.junctions = {.data = sources, .size = COUNT(sources)},
                                     .links = {.data = inlets, .size = COUNT(inlets)}};

  watershares_PlanOrProblem result = watershares_allocate(&lakes, asked);
  CHECK(result.kind == watershares_PlanOrProblem_ok && result.ok.bottlenecks.size == 1);
  CHECK_LIST(result.ok.deliveries, 35, 0);
  CHECK_LIST(result.ok.intakes, 5, 20, 10, 0);
  CHECK_LIST(result.ok.reserve_intakes, 5, 20, 0, 0);
  const watershares_Bottleneck *limit = &result.ok.bottlenecks.data[0];
  CHECK(limit->cause == watershares_Cause_held_in_reserve && limit->links.size == 0);
  CHECK_LIST(limit->inflows, 1, 2);
  CHECK_LIST(limit->reserves, 0);
  watershares_drop_Plan(&result.ok);

  sources[3].reserve = -1;
  result = watershares_allocate(&lakes, asked);
  CHECK(result.kind == watershares_PlanOrProblem_failed);
  CHECK(result.failed.kind == watershares_Problem_negative_reserve);
  CHECK(result.failed.negative_reserve == 3);
}

static void test_a_pump_only_carries_what_the_canals_cannot(void) {
  watershares_Link routes[] = {{.from = 0, .to = 2, .capacity = 100, .is_pumped = true},
                               {.from = 0, .to = 1, .capacity = 100},
                               {.from = 1, .to = 2, .capacity = 50}};
  const watershares_Request request = {.junction = 2, .amount = 80};
  watershares_Network polder = network;
  polder.links.data = routes;
  polder.links.size = COUNT(routes);

  watershares_PlanOrProblem result =
      watershares_allocate(&polder, (watershares_RequestSlice){&request, 1});
  CHECK(result.kind == watershares_PlanOrProblem_ok);
  CHECK_LIST(result.ok.flows, 30, 50, 50);
  watershares_drop_Plan(&result.ok);
}

static void test_empty_lists_may_be_null(void) {
  const watershares_Network nothing = {0};
  watershares_PlanOrProblem result = watershares_allocate(&nothing, (watershares_RequestSlice){0});
  CHECK(result.kind == watershares_PlanOrProblem_ok);
  CHECK(result.ok.deliveries.size == 0 && result.ok.flows.size == 0);
  watershares_drop_Plan(&result.ok);
}

static void test_a_refusal(void) {
  const watershares_Request requests[] = {{.junction = 0}, {.junction = 3}};
  watershares_PlanOrProblem result =
      watershares_allocate(&network, (watershares_RequestSlice){requests, COUNT(requests)});
  CHECK(result.kind == watershares_PlanOrProblem_failed);
  CHECK(result.failed.kind == watershares_Problem_request_from_nowhere);
  CHECK(result.failed.request_from_nowhere == 1);

  const char *expected = "request 1 names a junction that doesn't exist";
  watershares_Text message = watershares_describe(&result.failed);
  CHECK(message.size == strlen(expected) && memcmp(message.data, expected, message.size) == 0);
  watershares_drop_Text(&message);
}

// This is a function of its own, so that no test's variables are live across TRY's longjmp.
static watershares_TryStatus try_the_shortage(watershares_Heap *heap,
                                              const watershares_Network *canals,
                                              watershares_PlanOrProblem *result) {
  return watershares_TRY(heap, *result = watershares_allocate(canals, shortage));
}

static void test_a_bad_direction_can_be_survived(void) {
  for (int direction = 2; direction <= UINT8_MAX; direction++) {
    watershares_Link bad_links[] = {links[0], links[1]};
    bad_links[direction % 2].direction = direction;
    watershares_Network bad = network;
    bad.links.data = bad_links;

    watershares_Heap heap = {0};
    watershares_PlanOrProblem result;
    CHECK(try_the_shortage(&heap, &bad, &result) == watershares_PANICKED);
    CHECK(watershares_stopped()[0] != '\0' && heap.size == 0);
  }

  test_a_shortage();
}

// An allocator that gives out only so many blocks, and counts those that haven't come back.
typedef struct { int allowed, held; } Blocks;

static void *take_block(void *context, size_t size) {
  Blocks *blocks = context;
  if (blocks->allowed == 0) return NULL;
  blocks->allowed--;
  blocks->held++;
  return malloc(size);
}

static void return_block(void *context, void *block) {
  ((Blocks *)context)->held--;
  free(block);
}

// Returns whether that many blocks were enough for a plan. Either way, none may be left over.
static bool plan_with_blocks(int allowed) {
  Blocks blocks = {.allowed = allowed};
  watershares_Heap heap = {.allocate = take_block, .release = return_block, .context = &blocks};

  watershares_PlanOrProblem result;
  watershares_TryStatus status = try_the_shortage(&heap, &network, &result);
  if (status == watershares_RETURNED) {
    check_the_shortage_plan(result);
    CHECK(watershares_TRY(&heap, watershares_drop_Plan(&result.ok)) == watershares_RETURNED);
  } else {
    CHECK(status == watershares_OUT_OF_MEMORY);
  }

  CHECK(blocks.held == 0);
  return status == watershares_RETURNED;
}

static void test_any_block_of_memory_may_be_refused(void) {
  int allowed = 0;
  while (!plan_with_blocks(allowed)) CHECK(++allowed < 10000);
  CHECK(allowed > 0);
}

static void test_a_heap_limit_can_be_survived(void) {
  watershares_Heap heap = {.limit = 64};
  watershares_PlanOrProblem result;
  CHECK(try_the_shortage(&heap, &network, &result) == watershares_OUT_OF_MEMORY);

  // The README tells callers to start a new heap after a call has stopped.
  CHECK(try_the_shortage(&heap, &network, &result) == watershares_HEAP_LOST);
  test_a_shortage();
}

static void *plan_repeatedly(void *unused) {
  for (int round = 0; round < 1000; round++) test_a_shortage();
  return unused;
}

static void test_threads_can_share_a_network(void) {
  pthread_t threads[4];
  for (size_t i = 0; i < COUNT(threads); i++) {
    CHECK(pthread_create(&threads[i], NULL, plan_repeatedly, NULL) == 0);
  }

  for (size_t i = 0; i < COUNT(threads); i++) CHECK(pthread_join(threads[i], NULL) == 0);
}

int main(void) {
  test_a_shortage();
  test_orders_and_reserves();
  test_a_pump_only_carries_what_the_canals_cannot();
  test_empty_lists_may_be_null();
  test_a_refusal();
  test_a_bad_direction_can_be_survived();
  test_any_block_of_memory_may_be_refused();
  test_a_heap_limit_can_be_survived();
  test_threads_can_share_a_network();
  puts("The C tests passed.");
}
