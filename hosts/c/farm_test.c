// Plans a whole farm for four years running, with each year's plan as the next one's history, and
// audits every foot of it. Two acres is about 200 beds of 100 feet.
//
// Usage: farm_test BEDS LOAD BEAM_WIDTH LEAST_MET MOST_SLIVERS [KEEP_WEEKS]
// LOAD scales the demand, and 100 is about what the farm can grow. The test fails if a year meets
// less than LEAST_MET percent of the demand's value, or has over MOST_SLIVERS percent of slivers.
// With KEEP_WEEKS, six crops keep that long, and are wanted until the end of the year.
#include <string.h>
#include <time.h>

#include "beds.h"
#include "catalog.h"
#include "check.h"

enum { YEARS = 4, BED_FEET = 100, MIN_FEET = 5 };

static int64_t wanted[CROP_COUNT][WEEKS], picked[CROP_COUNT][WEEKS];

static int keep_weeks[CROP_COUNT];

// Wants an uneven amount of a crop in each week that an outdoor sowing could give it, and in every
// later week too if it keeps.
static beds_Demand make_demand(int crop, int beds, int load) {
  for (int sown = 0; sown < WEEKS; sown++) {
    beds_Sowing outdoors = {.crop = crop, .bed = TUNNEL_BED + 1, .week = sown};
    beds_GrowthOrNone growth = beds_Crops_growth(&outdoors);
    if (!growth.is_some) continue;
    int64_t first = sown + growth.value.weeks_to_harvest;
    int64_t end = keep_weeks[crop] > 0 ? WEEKS : first + growth.value.harvest_weeks;
    for (int64_t week = first; week < end; week++) {
      int64_t percent = 80 + (week * 7 + crop * 13) % 41;
      int64_t feet = percent * beds * load / 10000 / (crops[crop].harvest_weeks > 1 ? 1 : 2);
      wanted[crop][week] = feet * crops[crop].ounces_per_foot * 2 / 3;
    }
  }
  return (beds_Demand){.crop = crop,
                       .value = crops[crop].cents_per_ounce,
                       .weekly = {wanted[crop], WEEKS, 0},
                       .keep_weeks = keep_weeks[crop]};
}

// Follows one foot through the years, and adds what it gives this year to `picked`.
static void audit_foot(beds_PlantingList plantings, int foot) {
  beds_Occupant history[YEARS * WEEKS];
  size_t count = 0;
  for (size_t i = 0; i < plantings.size; i++) {
    beds_Planting each = plantings.data[i];
    if (foot < each.from_foot || foot >= each.to_foot) continue;

    beds_Sowing sowing = {.crop = each.crop, .bed = each.bed, .week = each.sow_week};
    CHECK(count == 0 || history[count - 1].clear_week <= each.sow_week);
    CHECK(beds_Crops_suits(&sowing, (beds_OccupantSlice){history, count}));
    history[count++] = (beds_Occupant){
        .crop = each.crop, .sow_week = each.sow_week, .clear_week = each.clear_week};

    for (int64_t week = each.harvest_week; week < each.clear_week; week++) {
      if (week >= 0) picked[each.crop][week] += beds_Crops_yield_per_foot(&sowing, week);
    }
  }
}

// Keeps a crop's store a picking at a time, and returns all that's used.
static int64_t keep_store(int crop, const int64_t pickings[WEEKS], beds_StoreWeek store[WEEKS]) {
  int64_t lots[WEEKS], total = 0;
  memcpy(lots, pickings, sizeof lots);
  for (int week = 0; week < WEEKS; week++) {
    beds_StoreWeek row = {.picked = pickings[week]};
    int oldest = week - keep_weeks[crop];
    for (int lot = oldest < 0 ? 0 : oldest; lot <= week; lot++) {
      int64_t unmet = wanted[crop][week] - row.used, taken = lots[lot] < unmet ? lots[lot] : unmet;
      lots[lot] -= taken;
      row.used += taken;
      if (lot == oldest) row.spoiled += lots[lot];
      else row.left += lots[lot];
    }
    store[week] = row;
    total += row.used;
  }
  return total;
}

// How much more of its crop would be used if the planting were longer by this many feet.
static int64_t gain_from(const beds_Planting *planting, int64_t feet) {
  beds_Sowing sowing = {.crop = planting->crop, .bed = planting->bed, .week = planting->sow_week};
  int64_t changed[WEEKS];
  memcpy(changed, picked[planting->crop], sizeof changed);
  for (int64_t week = planting->harvest_week; week < planting->clear_week; week++) {
    changed[week] += feet * beds_Crops_yield_per_foot(&sowing, week);
  }

  beds_StoreWeek store[WEEKS];
  int64_t before = keep_store(planting->crop, picked[planting->crop], store);
  return keep_store(planting->crop, changed, store) - before;
}

// Whether some week would be short, or shorter, without this planting.
static bool feeds_a_week(const beds_Planting *planting) {
  return gain_from(planting, planting->from_foot - planting->to_foot) < 0;
}

// Whether something that's sown later on its ground would fail the rotation check without it.
static bool prepares_ground(beds_PlantingList plantings, const beds_Planting *planting) {
  for (int64_t foot = planting->from_foot; foot < planting->to_foot; foot++) {
    beds_Occupant history[YEARS * WEEKS];
    size_t count = 0;
    for (size_t i = 0; i < plantings.size; i++) {
      const beds_Planting *each = &plantings.data[i];
      if (each == planting || foot < each->from_foot || foot >= each->to_foot) continue;

      beds_Sowing sowing = {.crop = each->crop, .bed = each->bed, .week = each->sow_week};
      bool is_later = each->sow_week > planting->sow_week;
      if (is_later && !beds_Crops_suits(&sowing, (beds_OccupantSlice){history, count})) return true;
      history[count++] = (beds_Occupant){
          .crop = each->crop, .sow_week = each->sow_week, .clear_week = each->clear_week};
    }
  }
  return false;
}

static bool feeds_a_short_week(const beds_Planting *planting) { return gain_from(planting, 1) > 0; }

// Whether the planting could cover this foot as well.
static bool could_cover(beds_PlantingList plantings, const beds_Planting *planting, int64_t foot) {
  if (foot < 0 || foot >= BED_FEET) return false;
  beds_Occupant history[YEARS * WEEKS];
  size_t count = 0;
  for (size_t i = 0; i < plantings.size; i++) {
    const beds_Planting *each = &plantings.data[i];
    if (each != planting && (foot < each->from_foot || foot >= each->to_foot)) continue;

    beds_Sowing sowing = {.crop = each->crop, .bed = each->bed, .week = each->sow_week};
    if (count > 0 && history[count - 1].clear_week > each->sow_week) return false;
    if (!beds_Crops_suits(&sowing, (beds_OccupantSlice){history, count})) return false;
    history[count++] = (beds_Occupant){
        .crop = each->crop, .sow_week = each->sow_week, .clear_week = each->clear_week};
  }
  return true;
}

static void audit_lengths(beds_PlantingList plantings) {
  for (size_t i = 0; i < plantings.size; i++) {
    const beds_Planting *each = &plantings.data[i];
    if (!each->is_new || !feeds_a_short_week(each)) continue;
    CHECK(!could_cover(plantings, each, each->from_foot - 1));
    CHECK(!could_cover(plantings, each, each->to_foot));
  }
}

static void audit_need(beds_PlantingList plantings) {
  for (size_t i = 0; i < plantings.size; i++) {
    const beds_Planting *each = &plantings.data[i];
    CHECK(!each->is_new || feeds_a_week(each) || prepares_ground(plantings, each));
  }
}

// No new planting begins where another of the same crop and week ends.
static void audit_rows(beds_PlantingList plantings) {
  for (size_t i = 0; i < plantings.size; i++) {
    for (size_t j = 0; j < plantings.size; j++) {
      const beds_Planting *a = &plantings.data[i], *b = &plantings.data[j];
      if (!a->is_new || !b->is_new || a->to_foot != b->from_foot) continue;
      CHECK(a->crop != b->crop || a->sow_week != b->sow_week);
    }
  }
}

// Returns the percentage of the demand's value that the plan meets.
static double audit(const beds_Plan *plan) {
  memset(picked, 0, sizeof picked);
  for (size_t bed = 0; bed < plan->beds.size; bed++) {
    for (int foot = 0; foot < BED_FEET; foot++) audit_foot(plan->beds.data[bed].plantings, foot);
  }
  for (size_t bed = 0; bed < plan->beds.size; bed++) {
    audit_need(plan->beds.data[bed].plantings);
    audit_lengths(plan->beds.data[bed].plantings);
    audit_rows(plan->beds.data[bed].plantings);
  }

  double value = 0, lost = 0;
  size_t reported = 0;
  for (int crop = 0; crop < CROP_COUNT; crop++) {
    beds_StoreWeek store[WEEKS];
    keep_store(crop, picked[crop], store);
    CHECK(!memcmp(plan->stores.data[crop].weeks.data, store, sizeof store));

    for (int week = 0; week < WEEKS; week++) {
      value += wanted[crop][week] * crops[crop].cents_per_ounce;
      int64_t missing = wanted[crop][week] - store[week].used;
      if (missing <= 0) continue;

      CHECK(reported < plan->shortfalls.size);
      beds_Shortfall shortfall = plan->shortfalls.data[reported++];
      CHECK(shortfall.crop == crop && shortfall.week == week && shortfall.amount == missing);
      lost += missing * crops[crop].cents_per_ounce;
    }
  }
  CHECK(reported == plan->shortfalls.size);
  return 100 * (1 - lost / value);
}

// The foot-weeks that are left as slivers, as a percentage of those that are planted.
static double sliver_percent(const beds_Plan *plan) {
  double planted = 0, slivers = 0;
  for (size_t bed = 0; bed < plan->beds.size; bed++) {
    for (int week = 0; week < WEEKS; week++) {
      beds_StretchList stretches = plan->beds.data[bed].weeks.data[week];
      for (size_t i = 0; i < stretches.size; i++) {
        int64_t feet = stretches.data[i].to_foot - stretches.data[i].from_foot;
        if (stretches.data[i].planting.is_some) planted += feet;
        else if (feet < MIN_FEET) slivers += feet;
      }
    }
  }
  return 100 * slivers / planted;
}

// Replaces `history` with all of the plan's plantings, as the next year sees them.
static void turn_the_year(beds_PlantingList *history, const beds_Plan *plan) {
  size_t count = 0;
  for (size_t bed = 0; bed < plan->beds.size; bed++) count += plan->beds.data[bed].plantings.size;
  *history = (beds_PlantingList){realloc(history->data, count * sizeof *history->data), 0, 0};
  CHECK(history->data);

  for (size_t bed = 0; bed < plan->beds.size; bed++) {
    beds_PlantingList plantings = plan->beds.data[bed].plantings;
    for (size_t i = 0; i < plantings.size; i++) {
      beds_Planting planting = plantings.data[i];
      planting.sow_week -= WEEKS;
      planting.harvest_week -= WEEKS;
      planting.clear_week -= WEEKS;
      history->data[history->size++] = planting;
    }
  }
}

int main(int argc, char **argv) {
  CHECK(argc == 6 || argc == 7);
  for (int crop = 0; crop < CROP_COUNT; crop++) {
    if (argc == 7 && keeps_well(crop)) keep_weeks[crop] = atoi(argv[6]);
  }

  int beds = atoi(argv[1]), load = atoi(argv[2]);
  int64_t bed_feet[beds];
  for (int bed = 0; bed < beds; bed++) bed_feet[bed] = BED_FEET;
  beds_Demand demands[CROP_COUNT];
  for (int crop = 0; crop < CROP_COUNT; crop++) demands[crop] = make_demand(crop, beds, load);

  beds_Request request = {
      .weeks = WEEKS,
      .bed_feet = {bed_feet, beds, 0},
      .demands = {demands, CROP_COUNT, 0},
      .min_feet = MIN_FEET,
      .beam_width = atoi(argv[3]),
  };

  for (int year = 1; year <= YEARS; year++) {
    clock_t start = clock();
    beds_PlanOrProblem result = beds_plan(&request);
    double seconds = (double)(clock() - start) / CLOCKS_PER_SEC;
    CHECK(result.kind == beds_PlanOrProblem_ok);

    double met = audit(&result.ok), slivers = sliver_percent(&result.ok);
    size_t earlier = request.planted.size;
    turn_the_year(&request.planted, &result.ok);
    beds_drop_Plan(&result.ok);

    printf("year %d: %zu plantings, %.2f%% met, %.2f%% slivers, %.2f s\n", year,
           request.planted.size - earlier, met, slivers, seconds);
    CHECK(met >= atof(argv[4]) && slivers <= atof(argv[5]));
  }
  free(request.planted.data);
}
