// Plans whole gardens for a caller whose three functions keep changing their answers, which most of
// the proofs say nothing about. The call has to end, either by being stopped or with a plan that
// agrees with itself.
#include <string.h>

#include "beds.h"
#include "check.h"
#include "random.h"

// Steady answers take some 10,000 questions, so a call that gets here is going round in circles.
enum { MOST_QUESTIONS = 5000000 };

enum { WEEKS = 20, CROPS = 3, MOST_BEDS = 40 };

// The percentage of each function's answers that are drawn afresh.
typedef struct {
  int growth, yield, suits;
} Wavering;

static Wavering wavering;
static int64_t questions;

static bool wavers(int percent) {
  CHECK(++questions < MOST_QUESTIONS);
  return below(100) < percent;
}

beds_GrowthOrNone beds_Crops_growth(const beds_Sowing *sowing) {
  int weeks = wavers(wavering.growth) ? below(4) : 2;
  beds_Growth growth = {.weeks_to_harvest = weeks, .harvest_weeks = 1 + sowing->crop};
  return (beds_GrowthOrNone){.is_some = weeks > 0, .value = growth};
}

int64_t beds_Crops_yield_per_foot(const beds_Sowing *sowing, int64_t week) {
  (void)sowing, (void)week;
  return wavers(wavering.yield) ? 5 + below(11) : 10;
}

bool beds_Crops_suits(const beds_Sowing *sowing, beds_OccupantSlice history) {
  if (wavers(wavering.suits)) return below(2);
  return history.size == 0 || history.data[history.size - 1].crop != sowing->crop;
}

static int64_t picked_in_calendar(beds_JobList calendar, int crop, int week) {
  int64_t total = 0;
  for (size_t i = 0; i < calendar.size; i++) {
    const beds_Job *job = &calendar.data[i];
    if (job->planting.crop == crop && job->week == week) total += job->amount;
  }
  return total;
}

// Each record starts from the calendar's pickings, and is short by just what's listed.
static void audit_agreement(const beds_Plan *plan, int wanted) {
  size_t listed = 0;
  for (int crop = 0; crop < CROPS; crop++) {
    int64_t stored = 0;
    for (int week = 0; week < WEEKS; week++) {
      beds_StoreWeek row = plan->stores.data[crop].weeks.data[week];
      int64_t on_hand = stored + row.picked;
      CHECK(row.picked == picked_in_calendar(plan->calendar, crop, week));
      CHECK(row.used == (on_hand < wanted ? on_hand : wanted));
      CHECK(row.used + row.spoiled + row.left == on_hand);
      stored = row.left;
      if (row.used == wanted) continue;

      CHECK(listed < plan->shortfalls.size);
      beds_Shortfall each = plan->shortfalls.data[listed++];
      CHECK(each.crop == crop && each.week == week && each.amount == wanted - row.used);
    }
  }
  CHECK(listed == plan->shortfalls.size);
}

// Plans a garden that wants this amount of each crop in every week.
static void the_call_ends(int beds, int feet, int amount, int keep_weeks) {
  int64_t bed_feet[MOST_BEDS], weekly[WEEKS];
  beds_Demand demands[CROPS];
  for (int bed = 0; bed < beds; bed++) bed_feet[bed] = feet;
  for (int week = 0; week < WEEKS; week++) weekly[week] = amount;
  for (int crop = 0; crop < CROPS; crop++) {
    demands[crop] = (beds_Demand){
        .crop = crop, .value = 1, .weekly = {weekly, WEEKS, 0}, .keep_weeks = keep_weeks};
  }

  beds_Request request = {
      .weeks = WEEKS,
      .bed_feet = {bed_feet, beds, 0},
      .demands = {demands, CROPS, 0},
      .min_feet = 2,
      .beam_width = 4,
  };
  static beds_PlanOrProblem result;
  beds_Heap heap = {0};
  questions = 0;
  if (beds_TRY(&heap, result = beds_plan(&request)) == beds_RETURNED) {
    CHECK(result.kind == beds_PlanOrProblem_ok);
    audit_agreement(&result.ok, amount);
  } else {
    CHECK(strstr(beds_stopped(), "changed an answer"));
  }
  beds_free_heap(&heap);
}

// As a planner might do, to allow for the weather.
static void yields_are_drawn_at_random(void) {
  random_state = 0;
  wavering = (Wavering){.yield = 100};
  the_call_ends(MOST_BEDS, 100, 1000, 0);
  the_call_ends(MOST_BEDS, 100, 1000, 3);
}

// Each of the three functions never wavers, or does so seldom, often or always.
static void any_answers_waver(int keep_weeks) {
  static const int percents[] = {0, 1, 20, 100};
  for (int run = 0; run < 640; run++) {
    random_state = run;
    wavering = (Wavering){percents[run % 4], percents[run / 4 % 4], percents[run / 16 % 4]};
    int beds = 1 + below(MOST_BEDS), feet = 2 + below(99);
    the_call_ends(beds, feet, 1 + below(beds * feet), keep_weeks);
  }
}

int main(void) {
  any_answers_waver(0);
  any_answers_waver(3);
  yields_are_drawn_at_random();
}
