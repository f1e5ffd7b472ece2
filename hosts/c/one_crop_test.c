// Plans two acres of one crop that keeps, where last year's rows cut every bed into five openings.
#include "beds.h"
#include "check.h"

enum { BEDS = 200, ROWS = 4, WEEKS = 52 };

// The rotation questions stand for the time, since they're the same on every machine.
enum { MOST_QUESTIONS = 20000000 };

static int64_t questions;

beds_GrowthOrNone beds_Crops_growth(const beds_Sowing *sowing) {
  return (beds_GrowthOrNone){.is_some = 14 <= sowing->week && sowing->week <= 34,
                             .value = {.weeks_to_harvest = 3, .harvest_weeks = 5}};
}

int64_t beds_Crops_yield_per_foot(const beds_Sowing *sowing, int64_t week) {
  (void)sowing, (void)week;
  return 16;
}

bool beds_Crops_suits(const beds_Sowing *sowing, beds_OccupantSlice history) {
  CHECK(++questions <= MOST_QUESTIONS);
  return history.size == 0 || sowing->week - history.data[history.size - 1].clear_week >= 2 * WEEKS;
}

int main(void) {
  static int64_t bed_feet[BEDS], weekly[WEEKS];
  static beds_Planting planted[BEDS * ROWS];
  for (int bed = 0; bed < BEDS; bed++) {
    bed_feet[bed] = 100;
    for (int row = 0; row < ROWS; row++) {
      planted[bed * ROWS + row] = (beds_Planting){
          .bed = bed, .from_foot = 18 + 20 * row, .to_foot = 23 + 20 * row,
          .sow_week = -30, .harvest_week = -27, .clear_week = -22};
    }
  }
  for (int week = 17; week <= 45; week++) weekly[week] = 48000;
  beds_Demand demand = {.value = 1, .weekly = {weekly, WEEKS, 0}, .keep_weeks = 4};

  beds_PlanOrProblem result = beds_plan(&(beds_Request){
      .weeks = WEEKS,
      .bed_feet = {bed_feet, BEDS, 0},
      .planted = {planted, BEDS * ROWS, 0},
      .demands = {&demand, 1, 0},
      .min_feet = 5,
      .beam_width = 16,
  });
  CHECK(result.kind == beds_PlanOrProblem_ok);

  int64_t short_in_all = 0;
  for (size_t i = 0; i < result.ok.shortfalls.size; i++) {
    short_in_all += result.ok.shortfalls.data[i].amount;
  }
  CHECK(short_in_all <= 119520);
  beds_drop_Plan(&result.ok);
}
