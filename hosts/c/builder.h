// Builds a large network an item at a time, and plans it.
#include "check.h"

// What has been added since the last plan. These move as they grow, so keep positions and not
// pointers.
static watershares_Junction *junctions;
static watershares_Link *links;
static watershares_Request *requests;
static size_t junction_count, link_count, request_count;

// Returns the array with room for one more item. It doubles whenever its count is a power of two.
static inline void *with_room(void *items, size_t count, size_t item_size) {
  if (count & (count - 1)) return items;
  items = realloc(items, (count ? 2 * count : 1) * item_size);
  CHECK(items != NULL);
  return items;
}

// Returns the new junction's position.
static inline int64_t add_source(watershares_Junction junction) {
  junctions = with_room(junctions, junction_count, sizeof *junctions);
  junctions[junction_count] = junction;
  return junction_count++;
}

static inline int64_t add_junction(int64_t inflow) {
  return add_source((watershares_Junction){.inflow = inflow});
}

static inline void add_link(int64_t from, int64_t to, int64_t capacity) {
  links = with_room(links, link_count, sizeof *links);
  links[link_count++] = (watershares_Link){.from = from, .to = to, .capacity = capacity};
}

static inline void add_two_way_link(int64_t from, int64_t to, int64_t capacity) {
  add_link(from, to, capacity);
  links[link_count - 1].direction = watershares_Direction_two_way;
}

static inline void add_pump(int64_t from, int64_t to, int64_t capacity) {
  add_link(from, to, capacity);
  links[link_count - 1].is_pumped = true;
}

static inline void add_request(int64_t junction, int64_t amount, int64_t rank) {
  requests = with_room(requests, request_count, sizeof *requests);
  requests[request_count++] =
      (watershares_Request){.junction = junction, .amount = amount, .rank = rank};
}

// Plans what has been added, which has to be valid, and starts a new network.
static inline watershares_Plan plan_network(void) {
  watershares_Network network = {.junctions = {.data = junctions, .size = junction_count},
                                 .links = {.data = links, .size = link_count}};
  watershares_PlanOrProblem result =
      watershares_allocate(&network, (watershares_RequestSlice){requests, request_count});
  CHECK(result.kind == watershares_PlanOrProblem_ok);
  junction_count = link_count = request_count = 0;
  return result.ok;
}
