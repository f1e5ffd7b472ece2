// Measures whole-farm plans against two yardsticks that owe nothing to the search.
//
// The test sows a farm at random for three years, obeying every rule, and then asks for what the
// third year gave. So a plan that meets all of that demand is known to exist. A plain first-fit
// planner gets the same request, and the library has to meet more of it, averaged over the farms.
//
// Usage: quality_test FULLNESS LOAD LEAST_MET [MOST_GROUND MOST_PLANTINGS]
// FULLNESS is the percentage of stretches that the known plan tries to sow each week, and demand is
// LOAD times its harvest. The test fails if the library meets less than LEAST_MET percent of the
// demand's value, or takes over MOST_GROUND or MOST_PLANTINGS percent of the known plan's
// foot-weeks or plantings.
#include <string.h>

#include "beds.h"
#include "catalog.h"
#include "check.h"
#include "random.h"

enum { FARMS = 4, BEDS = 200, BED_FEET = 100, MIN_FEET = 5, MOST_OCCUPANTS = 40 };

typedef struct {
  beds_Occupant occupants[MOST_OCCUPANTS];  // The oldest is first.
  size_t count;
} Foot;

typedef struct {
  Foot feet[BEDS][BED_FEET];
  beds_Planting plantings[BEDS * BED_FEET / MIN_FEET * MOST_OCCUPANTS];
  size_t count;
} Farm;

// What a year's plantings give, and what they take.
typedef struct {
  int64_t picked[CROP_COUNT][WEEKS];
  double foot_weeks, plantings;
} Tally;

// Dates a planting of no length, or returns false if the crop can't be sown there and then.
static bool date(beds_Planting *planting, int crop, int bed, int week) {
  beds_Sowing sowing = {.crop = crop, .bed = bed, .week = week};
  beds_GrowthOrNone growth = beds_Crops_growth(&sowing);
  if (!growth.is_some) return false;
  *planting = (beds_Planting){.crop = crop, .bed = bed, .sow_week = week, .is_new = true};
  planting->harvest_week = week + growth.value.weeks_to_harvest;
  planting->clear_week = planting->harvest_week + growth.value.harvest_weeks;
  return true;
}

static int64_t yield_in(const beds_Planting *planting, int64_t week) {
  if (week < planting->harvest_week || week >= planting->clear_week) return 0;
  beds_Sowing sowing = {.crop = planting->crop, .bed = planting->bed, .week = planting->sow_week};
  return beds_Crops_yield_per_foot(&sowing, week);
}

// Puts a planting in a foot's history, and returns its position there.
static size_t occupy(Foot *foot, const beds_Planting *planting) {
  CHECK(foot->count < MOST_OCCUPANTS);
  size_t at = foot->count++;
  for (; at > 0 && foot->occupants[at - 1].sow_week > planting->sow_week; at--) {
    foot->occupants[at] = foot->occupants[at - 1];
  }
  foot->occupants[at] = (beds_Occupant){
      .crop = planting->crop, .sow_week = planting->sow_week, .clear_week = planting->clear_week};
  return at;
}

static bool accepts(const Foot *foot, const beds_Planting *planting) {
  for (size_t i = 0; i < foot->count; i++) {
    beds_Occupant each = foot->occupants[i];
    if (each.sow_week < planting->clear_week && planting->sow_week < each.clear_week) return false;
  }

  Foot with = *foot;
  for (size_t i = occupy(&with, planting); i < with.count; i++) {
    beds_Sowing sowing = {
        .crop = with.occupants[i].crop, .bed = planting->bed, .week = with.occupants[i].sow_week};
    if (!beds_Crops_suits(&sowing, (beds_OccupantSlice){with.occupants, i})) return false;
  }
  return true;
}

// Sows as much of `length` as fits from this foot on, or returns false if that's only a sliver.
static bool sow(Farm *farm, beds_Planting planting, int from, int64_t length) {
  Foot *feet = farm->feet[planting.bed];
  int to = from;
  while (to < BED_FEET && to - from < length && accepts(&feet[to], &planting)) to++;
  if (to - from < MIN_FEET) return false;

  planting.from_foot = from;
  planting.to_foot = to;
  for (int foot = from; foot < to; foot++) occupy(&feet[foot], &planting);
  farm->plantings[farm->count++] = planting;
  return true;
}

// Sows the season, or one of the years before it.
static void sow_at_random(Farm *farm, int years_ago, int fullness) {
  for (int week = 0; week < WEEKS; week++) {
    for (int bed = 0; bed < BEDS; bed++) {
      for (int foot = 0; foot < BED_FEET; foot += 25) {
        beds_Planting planting;
        if (below(100) >= fullness || !date(&planting, below(CROP_COUNT), bed, week)) continue;
        planting.sow_week -= years_ago * WEEKS;
        planting.harvest_week -= years_ago * WEEKS;
        planting.clear_week -= years_ago * WEEKS;
        sow(farm, planting, foot, 25 * (1 + below(4)));
      }
    }
  }
}

static void count(Tally *tally, const beds_Planting *planting) {
  int64_t feet = planting->to_foot - planting->from_foot;
  for (int week = 0; week < WEEKS; week++) {
    tally->picked[planting->crop][week] += feet * yield_in(planting, week);
  }
  tally->foot_weeks += feet * (planting->clear_week - planting->sow_week);
  tally->plantings++;
}

static double percent_met(const Tally *tally, const Tally *wanted) {
  double value = 0, met = 0;
  for (int crop = 0; crop < CROP_COUNT; crop++) {
    for (int week = 0; week < WEEKS; week++) {
      int64_t amount = wanted->picked[crop][week], picked = tally->picked[crop][week];
      value += amount * crops[crop].cents_per_ounce;
      met += (picked < amount ? picked : amount) * crops[crop].cents_per_ounce;
    }
  }
  return 100 * met / value;
}

// Meets one week's demand with the first ground that will take it, trying the latest sowing first.
static void first_fit(Farm *farm, Tally *tally, int crop, int week, int64_t wanted) {
  for (int sow_week = week; sow_week >= 0; sow_week--) {
    for (int bed = 0; bed < BEDS; bed++) {
      beds_Planting planting;
      if (!date(&planting, crop, bed, sow_week) || yield_in(&planting, week) == 0) continue;
      for (int foot = 0; foot < BED_FEET && tally->picked[crop][week] < wanted; foot++) {
        int64_t length = (wanted - tally->picked[crop][week] - 1) / yield_in(&planting, week) + 1;
        if (sow(farm, planting, foot, length < MIN_FEET ? MIN_FEET : length)) {
          count(tally, &farm->plantings[farm->count - 1]);
        }
      }
    }
  }
}

static Tally plan_by_first_fit(Farm *farm, const Tally *wanted) {
  Tally tally = {0};
  for (int week = 0; week < WEEKS; week++) {
    for (int crop = 0; crop < CROP_COUNT; crop++) {
      first_fit(farm, &tally, crop, week, wanted->picked[crop][week]);
    }
  }
  return tally;
}

static Tally plan_by_library(Farm *farm, Tally *wanted) {
  int64_t bed_feet[BEDS];
  for (int bed = 0; bed < BEDS; bed++) bed_feet[bed] = BED_FEET;
  beds_Demand demands[CROP_COUNT];
  for (int crop = 0; crop < CROP_COUNT; crop++) {
    demands[crop] = (beds_Demand){.crop = crop,
                                  .value = crops[crop].cents_per_ounce,
                                  .weekly = {wanted->picked[crop], WEEKS, 0}};
  }

  beds_PlanOrProblem result = beds_plan(&(beds_Request){
      .weeks = WEEKS,
      .bed_feet = {bed_feet, BEDS, 0},
      .planted = {farm->plantings, farm->count, 0},
      .demands = {demands, CROP_COUNT, 0},
      .min_feet = MIN_FEET,
      .beam_width = 16,
  });
  CHECK(result.kind == beds_PlanOrProblem_ok);

  Tally tally = {0};
  for (int bed = 0; bed < BEDS; bed++) {
    beds_PlantingList plantings = result.ok.beds.data[bed].plantings;
    for (size_t i = 0; i < plantings.size; i++) {
      if (plantings.data[i].is_new) count(&tally, &plantings.data[i]);
    }
  }
  beds_drop_Plan(&result.ok);
  return tally;
}

int main(int argc, char **argv) {
  CHECK(argc == 4 || argc == 6);
  static Farm farm, known_farm;
  int fullness = atoi(argv[1]), load = atoi(argv[2]);
  double met = 0, plain_met = 0, ground = 0, plantings = 0;

  for (int seed = 1; seed <= FARMS; seed++) {
    random_state = seed;
    memset(&farm, 0, sizeof farm);
    sow_at_random(&farm, 2, fullness);
    sow_at_random(&farm, 1, fullness);

    known_farm = farm;
    sow_at_random(&known_farm, 0, fullness);
    Tally known = {0}, wanted = {0};
    for (size_t i = farm.count; i < known_farm.count; i++) {
      count(&known, &known_farm.plantings[i]);
      for (int times = 0; times < load; times++) count(&wanted, &known_farm.plantings[i]);
    }

    Tally planned = plan_by_library(&farm, &wanted), plain = plan_by_first_fit(&farm, &wanted);
    met += percent_met(&planned, &wanted) / FARMS;
    plain_met += percent_met(&plain, &wanted) / FARMS;
    ground += 100 * planned.foot_weeks / known.foot_weeks / FARMS;
    plantings += 100 * planned.plantings / known.plantings / FARMS;
  }

  printf("%.2f%% met (%.2f%% by first fit), ", met, plain_met);
  printf("with %.2f%% of the ground and %.2f%% of the plantings\n", ground, plantings);
  CHECK(met > plain_met && met >= atof(argv[3]));
  if (argc == 6) CHECK(ground <= atof(argv[4]) && plantings <= atof(argv[5]));
}
