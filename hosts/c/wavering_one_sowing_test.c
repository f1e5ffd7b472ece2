// Plans one sowing for a caller whose yield changes. The call is small enough to try the change at
// every one of its questions, which wavering_gardens_test.c can't. It may be stopped, but a plan
// that comes back mustn't hide a shortfall.
#include <string.h>

#include "beds.h"
#include "check.h"

enum { PICKING_WEEK = 2, WANTED = 100 };

static int64_t asked, good_answers;
static bool is_random;

beds_GrowthOrNone beds_Crops_growth(const beds_Sowing *sowing) {
  return (beds_GrowthOrNone){.is_some = sowing->week == 0,
                             .value = {.weeks_to_harvest = PICKING_WEEK, .harvest_weeks = 1}};
}

int64_t beds_Crops_yield_per_foot(const beds_Sowing *sowing, int64_t week) {
  (void)sowing, (void)week;
  if (is_random) return 9 + rand() % 3;
  return asked++ < good_answers ? 10 : 9;
}

bool beds_Crops_suits(const beds_Sowing *sowing, beds_OccupantSlice history) {
  (void)sowing, (void)history;
  return true;
}

static void audit(const beds_Plan *plan) {
  int64_t picked = 0;
  for (size_t i = 0; i < plan->calendar.size; i++) picked += plan->calendar.data[i].amount;
  CHECK(plan->stores.data[0].weeks.data[PICKING_WEEK].picked == picked);
  CHECK(plan->shortfalls.size == (picked < WANTED ? 1 : 0));
  if (picked < WANTED) CHECK(plan->shortfalls.data[0].amount == WANTED - picked);
}

// Returns false if the call was stopped.
static bool plan_and_audit(void) {
  int64_t bed_feet[] = {30}, weekly[] = {0, 0, WANTED};
  beds_Demand demand = {.value = 1, .weekly = {weekly, 3, 0}};
  beds_Request request = {.weeks = 3, .bed_feet = {bed_feet, 1, 0}, .demands = {&demand, 1, 0},
                          .min_feet = 5, .beam_width = 16};

  static beds_PlanOrProblem result;
  beds_Heap heap = {0};
  asked = 0;
  bool has_returned = beds_TRY(&heap, result = beds_plan(&request)) == beds_RETURNED;
  if (has_returned) {
    CHECK(result.kind == beds_PlanOrProblem_ok);
    audit(&result.ok);
  } else {
    CHECK(strstr(beds_stopped(), "changed an answer"));
  }
  beds_free_heap(&heap);
  return has_returned;
}

// It falls after each number of questions in turn, until that's too late for the call to notice.
static void the_yield_falls(void) {
  for (good_answers = 0;; good_answers++) {
    bool has_returned = plan_and_audit();
    if (asked > good_answers) continue;
    CHECK(has_returned);
    return;
  }
}

static void the_yield_is_drawn_at_random(void) {
  is_random = true;
  int plans = 0;
  for (int call = 0; call < 1000; call++) plans += plan_and_audit();
  CHECK(plans > 0);
}

int main(void) {
  the_yield_falls();
  the_yield_is_drawn_at_random();
}
