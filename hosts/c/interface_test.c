// Tests what crosses between C and the library.
#include <string.h>

#include "beds.h"
#include "check.h"

static int64_t yield_per_foot = 3;

int64_t beds_Crops_yield_per_foot(const beds_Sowing *sowing, int64_t week) {
  CHECK(sowing->crop == 7 && week >= sowing->week);
  return yield_per_foot;
}

// Nothing is grown twice on the same ground.
bool beds_Crops_suits(const beds_Sowing *sowing, beds_OccupantSlice history) {
  for (size_t i = 0; i < history.size; i++) {
    if (history.data[i].crop == sowing->crop) return false;
  }
  return true;
}

static int64_t weekly[] = {5, 15, 0, 9};
static beds_Demand demand = {.crop = 7, .value = 1, .weekly = {weekly, 4, 0}};
static int64_t bed_feet[] = {10};
static beds_Planting growing = {
    .crop = 7, .from_foot = 0, .to_foot = 4, .sow_week = -1, .harvest_week = 1, .clear_week = 2};

static beds_Request small_request(void) {
  return (beds_Request){
      .weeks = 4,
      .bed_feet = {bed_feet, 1, 0},
      .planted = {&growing, 1, 0},
      .demands = {&demand, 1, 0},
      .min_feet = 2,
      .beam_width = 4,
  };
}

// Compares a message from the library, and frees it.
static bool says(beds_Text message, const char *expected) {
  bool is_same = message.size == strlen(expected) && !memcmp(message.data, expected, message.size);
  beds_drop_Text(&message);
  return is_same;
}

static void a_plan_comes_back(void) {
  beds_Request request = small_request();
  beds_PlanOrProblem result = beds_plan(&request);
  CHECK(result.kind == beds_PlanOrProblem_ok);

  beds_StretchList first_week = result.ok.beds.data[0].weeks.data[0];
  CHECK(first_week.size == 2 && first_week.data[0].to_foot == 4);
  CHECK(first_week.data[0].planting.is_some && !first_week.data[1].planting.is_some);

  beds_ShortfallList shortfalls = result.ok.shortfalls;
  CHECK(shortfalls.size == 3 && shortfalls.data[1].week == 1 && shortfalls.data[1].amount == 3);

  beds_drop_Plan(&result.ok);
}

static void a_bad_request_is_explained(void) {
  beds_Request request = small_request();
  request.beam_width = 0;
  beds_PlanOrProblem result = beds_plan(&request);
  CHECK(result.kind == beds_PlanOrProblem_failed);
  CHECK(says(beds_Problem_message(&result.failed), "beam_width has to be at least 1"));
}

static void a_bad_answer_is_explained(void) {
  beds_Request request = small_request();
  yield_per_foot = -1;
  beds_PlanOrProblem result = beds_plan(&request);
  yield_per_foot = 3;
  CHECK(result.kind == beds_PlanOrProblem_failed);
  CHECK(says(beds_Problem_message(&result.failed),
             "the yield of crop 7, sown in bed 0 in week -1, is out of range"));
}

int main(void) {
  a_plan_comes_back();
  a_bad_request_is_explained();
  a_bad_answer_is_explained();
}
