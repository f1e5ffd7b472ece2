// Plans a farm whose beds were sown in short rows for the last two years, and again as if each had
// been one row. Comparing the two times makes the limit much the same on any machine.
//
// Usage: short_rows_test [KEEP_WEEKS LEAST_MET]
// On two acres of 5-foot rows, six crops keep for half a year, and the rest for KEEP_WEEKS. The test
// also fails if less than LEAST_MET percent of the demand's value is met. Without arguments, it
// draws smaller farms at random.
#include <time.h>

#include "beds.h"
#include "catalog.h"
#include "check.h"
#include "random.h"

enum { MOST_BEDS = 200, BED_FEET = 100, YEARS = 2 };

// Short rows call for about this many times the plantings, and mustn't slow a plan by more.
enum { MOST_TIMES_SLOWER = 8 };

typedef struct {
  int beds, row_feet;
  int feet_a_week;  // Each crop is wanted at the rate that this many feet give it.
  int keep_weeks[CROP_COUNT];
} Farm;

typedef struct {
  double seconds, percent_met;
} Outcome;

static beds_PlantingList old_rows(const Farm *farm) {
  static beds_Planting rows[MOST_BEDS * BED_FEET * YEARS];
  size_t count = 0;
  for (int bed = 0; bed < farm->beds; bed++) {
    for (int years_ago = 1; years_ago <= YEARS; years_ago++) {
      for (int row = 0; row < BED_FEET / farm->row_feet; row++) {
        int crop = (bed + 7 * row + 12 * years_ago) % CROP_COUNT;
        int sown = crops[crop].first_sowing - years_ago * WEEKS;
        int ready = sown + crops[crop].weeks_to_harvest;
        rows[count++] = (beds_Planting){
            .crop = crop, .bed = bed,
            .from_foot = row * farm->row_feet, .to_foot = (row + 1) * farm->row_feet,
            .sow_week = sown, .harvest_week = ready, .clear_week = ready + crops[crop].harvest_weeks};
      }
    }
  }
  return (beds_PlantingList){rows, count, 0};
}

// A crop that keeps for half a year is wanted until the season ends.
static beds_Demand make_demand(const Farm *farm, int crop) {
  static int64_t weekly[CROP_COUNT][WEEKS];
  const Crop *grown = &crops[crop];
  int first = grown->first_sowing + grown->weeks_to_harvest + 1;
  int end = grown->last_sowing + grown->weeks_to_harvest + grown->harvest_weeks;
  if (farm->keep_weeks[crop] >= WEEKS / 2) end = WEEKS;
  for (int week = 0; week < WEEKS; week++) {
    weekly[crop][week] = first <= week && week < end ? farm->feet_a_week * grown->ounces_per_foot : 0;
  }
  return (beds_Demand){.crop = crop,
                       .value = grown->cents_per_ounce,
                       .weekly = {weekly[crop], WEEKS, 0},
                       .keep_weeks = farm->keep_weeks[crop]};
}

static Outcome plan(Farm farm) {
  int64_t bed_feet[MOST_BEDS];
  for (int bed = 0; bed < farm.beds; bed++) bed_feet[bed] = BED_FEET;
  beds_Demand demands[CROP_COUNT];
  for (int crop = 0; crop < CROP_COUNT; crop++) demands[crop] = make_demand(&farm, crop);
  beds_Request request = {
      .weeks = WEEKS,
      .bed_feet = {bed_feet, farm.beds, 0},
      .planted = old_rows(&farm),
      .demands = {demands, CROP_COUNT, 0},
      .min_feet = 5,
      .beam_width = 16,
  };

  clock_t start = clock();
  beds_PlanOrProblem result = beds_plan(&request);
  double seconds = (double)(clock() - start) / CLOCKS_PER_SEC;
  CHECK(result.kind == beds_PlanOrProblem_ok);

  double value = 0, met = 0;
  for (int crop = 0; crop < CROP_COUNT; crop++) {
    for (int week = 0; week < WEEKS; week++) {
      value += demands[crop].weekly.data[week] * demands[crop].value;
      met += result.ok.stores.data[crop].weeks.data[week].used * demands[crop].value;
    }
  }
  beds_drop_Plan(&result.ok);

  printf("%d beds after %d-foot rows: %.2f%% met, %.2f s\n", farm.beds, farm.row_feet,
         100 * met / value, seconds);
  return (Outcome){.seconds = seconds, .percent_met = 100 * met / value};
}

static double seconds_after_whole_beds(Farm farm) {
  farm.row_feet = BED_FEET;
  return plan(farm).seconds;
}

static void two_acres(int keep_weeks, double least_met) {
  Farm farm = {.beds = MOST_BEDS, .row_feet = 5, .feet_a_week = 260};
  for (int crop = 0; crop < CROP_COUNT; crop++) {
    farm.keep_weeks[crop] = keeps_well(crop) ? WEEKS / 2 : keep_weeks;
  }

  Outcome outcome = plan(farm);
  CHECK(outcome.percent_met >= least_met);
  CHECK(outcome.seconds <= MOST_TIMES_SLOWER * seconds_after_whole_beds(farm));
}

// They run from farms with room to spare to crowded ones, and from no crop keeping to all of them.
static void drawn_farms(void) {
  random_state = 1;
  double seconds = 0, whole_bed_seconds = 0;
  for (int percent_kept = 0; percent_kept <= 100; percent_kept += 25) {
    Farm farm = {.beds = 50 + below(30)};
    farm.row_feet = 3 + below(6);
    farm.feet_a_week = farm.beds * (50 + below(200)) / 100;
    for (int crop = 0; crop < CROP_COUNT; crop++) {
      if (below(100) < percent_kept) farm.keep_weeks[crop] = 1 << below(6);
    }
    seconds += plan(farm).seconds;
    whole_bed_seconds += seconds_after_whole_beds(farm);
  }
  CHECK(seconds <= MOST_TIMES_SLOWER * whole_bed_seconds);
}

int main(int argc, char **argv) {
  CHECK(argc == 1 || argc == 3);
  if (argc == 1) drawn_farms();
  else two_acres(atoi(argv[1]), atof(argv[2]));
}
