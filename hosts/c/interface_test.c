// Tests what crosses between C and the library.
#include <string.h>

#include "beds.h"
#include "check.h"

// A sowing in this week gets a negative yield.
static int64_t bad_week = INT64_MAX;

// Each function answers differently once it's been asked this many times.
typedef struct {
  int64_t asked, changes_after;
} Mind;

static Mind growth = {0, INT64_MAX}, yield = {0, INT64_MAX}, suits = {0, INT64_MAX};

static bool has_changed(Mind *mind) { return mind->asked++ >= mind->changes_after; }

beds_GrowthOrNone beds_Crops_growth(const beds_Sowing *sowing) {
  if (has_changed(&growth)) return (beds_GrowthOrNone){.is_some = false};
  return (beds_GrowthOrNone){
      .is_some = sowing->week > 0, .value = {.weeks_to_harvest = 2, .harvest_weeks = 1}};
}

int64_t beds_Crops_yield_per_foot(const beds_Sowing *sowing, int64_t week) {
  CHECK(sowing->crop == 7 && week >= sowing->week);
  if (has_changed(&yield)) return 0;
  return sowing->week == bad_week ? -1 : 3;
}

// Nothing is grown twice on the same ground.
bool beds_Crops_suits(const beds_Sowing *sowing, beds_OccupantSlice history) {
  if (has_changed(&suits)) return false;
  for (size_t i = 0; i < history.size; i++) {
    if (history.data[i].crop == sowing->crop) return false;
  }
  return true;
}

static int64_t weekly[] = {5, 15, 0, 9};
static beds_Demand demand = {.crop = 7, .value = 1, .weekly = {weekly, 4, 0}};
static int64_t bed_feet[] = {10};
static beds_Planting growing = {
    .crop = 7, .from_foot = 0, .to_foot = 4, .sow_week = -1, .harvest_week = 1, .clear_week = 2};

static beds_Request small_request(void) {
  return (beds_Request){
      .weeks = 4,
      .bed_feet = {bed_feet, 1, 0},
      .planted = {&growing, 1, 0},
      .demands = {&demand, 1, 0},
      .min_feet = 2,
      .beam_width = 4,
  };
}

// Compares a message from the library, and frees it.
static bool says(beds_Text message, const char *expected) {
  bool is_same = message.size == strlen(expected) && !memcmp(message.data, expected, message.size);
  beds_drop_Text(&message);
  return is_same;
}

static void a_plan_comes_back(void) {
  beds_Request request = small_request();
  beds_PlanOrProblem result = beds_plan(&request);
  CHECK(result.kind == beds_PlanOrProblem_ok);

  beds_StretchList first_week = result.ok.beds.data[0].weeks.data[0];
  CHECK(first_week.size == 2 && first_week.data[0].to_foot == 4);
  CHECK(first_week.data[0].planting.is_some && !first_week.data[1].planting.is_some);

  beds_ShortfallList shortfalls = result.ok.shortfalls;
  CHECK(shortfalls.size == 2 && shortfalls.data[1].week == 1 && shortfalls.data[1].amount == 3);

  beds_Job first_job = result.ok.calendar.data[0];
  CHECK(first_job.week == 1 && first_job.action == beds_Action_sow && first_job.planting.is_new);
  CHECK(first_job.planting.to_foot - first_job.planting.from_foot == 3);

  beds_drop_Plan(&result.ok);
}

static void a_bad_request_is_explained(void) {
  beds_Request request = small_request();
  request.beam_width = 0;
  beds_PlanOrProblem result = beds_plan(&request);
  CHECK(result.kind == beds_PlanOrProblem_failed);
  CHECK(says(beds_Problem_message(&result.failed), "beam_width has to be at least 1"));
}

static void a_store_goes_in_and_comes_back(void) {
  beds_Lot lots[] = {{.amount = 30, .last_good_week = 9}, {.amount = 7, .last_good_week = 0}};
  beds_Demand stored = demand;
  stored.keep_weeks = 1;
  stored.opening_store = (beds_LotList){lots, 2, 0};
  beds_Request request = small_request();
  request.demands.data = &stored;
  beds_PlanOrProblem result = beds_plan(&request);
  CHECK(result.kind == beds_PlanOrProblem_ok);
  CHECK(result.ok.stores.size == 1 && result.ok.shortfalls.size == 0);

  beds_StoreRecord record = result.ok.stores.data[0];
  beds_StoreWeek weeks[] = {{0, 5, 2, 30}, {12, 15, 0, 27}, {0, 0, 0, 27}, {0, 9, 0, 18}};
  CHECK(record.crop == 7 && record.weeks.size == 4);
  CHECK(!memcmp(record.weeks.data, weeks, sizeof weeks));
  CHECK(record.closing_store.size == 1);
  CHECK(record.closing_store.data[0].amount == 18);
  CHECK(record.closing_store.data[0].last_good_week == 9);

  beds_drop_Plan(&result.ok);
}

static void a_bad_store_is_explained(int64_t keep_weeks, beds_Lot lot, const char *expected) {
  beds_Demand demands[] = {demand, demand};
  demands[1].crop++;
  demands[1].keep_weeks = keep_weeks;
  demands[1].opening_store = (beds_LotList){&lot, 1, 0};
  beds_Request request = small_request();
  request.demands = (beds_DemandList){demands, 2, 0};
  beds_PlanOrProblem result = beds_plan(&request);
  CHECK(result.kind == beds_PlanOrProblem_failed);
  CHECK(says(beds_Problem_message(&result.failed), expected));
}

static void a_bad_answer_is_explained(int64_t week, const char *expected) {
  beds_Request request = small_request();
  bad_week = week;
  beds_PlanOrProblem result = beds_plan(&request);
  bad_week = INT64_MAX;
  CHECK(result.kind == beds_PlanOrProblem_failed);
  CHECK(says(beds_Problem_message(&result.failed), expected));
}

static void a_caller_can_survive_running_out_of_memory(void) {
  beds_Request request = small_request();
  request.weeks = beds_max_number;
  request.demands.size = 0;
  beds_Heap heap = {.limit = 1 << 20};
  CHECK(beds_TRY(&heap, beds_plan(&request)) == beds_OUT_OF_MEMORY);
  beds_free_heap(&heap);
  a_plan_comes_back();
}

// Counts the times that a function is asked for the small request.
static int64_t count_questions(Mind *mind) {
  mind->asked = 0;
  a_plan_comes_back();
  return mind->asked;
}

static void a_changed_answer_stops_the_call(Mind *mind, int64_t changes_after, const char *why) {
  beds_Request request = small_request();
  beds_Heap heap = {0};
  *mind = (Mind){0, changes_after};
  CHECK(beds_TRY(&heap, beds_plan(&request)) == beds_PANICKED);
  CHECK(strstr(beds_stopped(), why));
  mind->changes_after = INT64_MAX;
  beds_free_heap(&heap);
}

int main(void) {
  a_plan_comes_back();
  a_caller_can_survive_running_out_of_memory();
  a_store_goes_in_and_comes_back();
  a_bad_request_is_explained();
  a_bad_store_is_explained(
      -1, (beds_Lot){0}, "the keeping time of demand 1 has to be from 0 to 2147483647 weeks");
  a_bad_store_is_explained(
      0, (beds_Lot){.amount = -1},
      "the opening store of demand 1 needs amounts and last good weeks from 0 to 2147483647");
  a_bad_answer_is_explained(-1, "the yield of crop 7, sown in bed 0 in week -1, is out of range");
  a_bad_answer_is_explained(1, "the yield of crop 7, sown in bed 0 in week 1, is out of range");

  // The last questions about growth and rotation are the final checks, and the first about a yield
  // is the one that makes a sowing worth trying.
  a_changed_answer_stops_the_call(&growth, count_questions(&growth) - 1, "`growth` changed");
  a_changed_answer_stops_the_call(&suits, count_questions(&suits) - 1, "`suits` changed");
  a_changed_answer_stops_the_call(&yield, 1, "`yield_per_foot` changed");
}
