// The three functions that the library calls, and the table that they answer from.
#include "catalog.h"

#include "beds.h"

const Crop crops[CROP_COUNT] = {
    //           name        family      sowings  weeks  oz  cents
    [LETTUCE]  = {"lettuce",  DAISY,      12, 35,  5, 1, 24, 25},
    [ENDIVE]   = {"endive",   DAISY,      14, 31,  8, 2, 12, 22},
    [RADISH]   = {"radish",   BRASSICA,   12, 37,  4, 1, 20, 18},
    [ARUGULA]  = {"arugula",  BRASSICA,   12, 37,  4, 2,  6, 60},
    [TURNIP]   = {"turnip",   BRASSICA,   13, 34,  6, 2, 16, 14},
    [KALE]     = {"kale",     BRASSICA,   14, 29,  7, 8,  6, 25},
    [CABBAGE]  = {"cabbage",  BRASSICA,   14, 28, 11, 2, 24,  8},
    [BROCCOLI] = {"broccoli", BRASSICA,   14, 30,  9, 2,  8, 20},
    [CARROT]   = {"carrot",   UMBEL,      14, 30, 10, 3, 14, 16},
    [PARSNIP]  = {"parsnip",  UMBEL,      16, 24, 17, 4,  8, 18},
    [FENNEL]   = {"fennel",   UMBEL,      16, 30,  9, 2, 12, 20},
    [SPINACH]  = {"spinach",  GOOSEFOOT,  11, 37,  5, 2,  7, 50},
    [BEET]     = {"beet",     GOOSEFOOT,  14, 32,  8, 2, 16, 15},
    [CHARD]    = {"chard",    GOOSEFOOT,  15, 29,  7, 9,  6, 22},
    [ONION]    = {"onion",    ALLIUM,     14, 19, 15, 3, 20, 10},
    [LEEK]     = {"leek",     ALLIUM,     15, 24, 16, 5,  7, 20},
    [PEA]      = {"pea",      LEGUME,     12, 19,  8, 3,  4, 35},
    [BEAN]     = {"bean",     LEGUME,     20, 30,  8, 3,  6, 25},
    [TOMATO]   = {"tomato",   NIGHTSHADE, 21, 24, 10, 8, 14, 24},
    [PEPPER]   = {"pepper",   NIGHTSHADE, 21, 24, 10, 7,  7, 28},
    [POTATO]   = {"potato",   NIGHTSHADE, 16, 24, 13, 3, 12, 12},
    [CUCUMBER] = {"cucumber", CUCURBIT,   21, 28,  7, 5, 14, 12},
    [ZUCCHINI] = {"zucchini", CUCURBIT,   21, 28,  6, 6, 14, 12},
    [SQUASH]   = {"squash",   CUCURBIT,   21, 25, 14, 2, 24,  9},
};

bool keeps_well(int crop) {
  return crop == CABBAGE || crop == CARROT || crop == BEET || crop == ONION || crop == POTATO ||
         crop == SQUASH;
}

// An early or late sowing takes a week longer outdoors.
static int weeks_to_harvest(const beds_Sowing *sowing) {
  bool is_cold = sowing->bed != TUNNEL_BED && (sowing->week < 16 || sowing->week > 33);
  return crops[sowing->crop].weeks_to_harvest + (is_cold ? 1 : 0);
}

beds_GrowthOrNone beds_Crops_growth(const beds_Sowing *sowing) {
  const Crop *crop = &crops[sowing->crop];
  bool is_sheltered = sowing->bed == TUNNEL_BED;
  int leeway = is_sheltered ? 3 : 0;
  if (sowing->week < crop->first_sowing - leeway || sowing->week > crop->last_sowing + leeway) {
    return (beds_GrowthOrNone){.is_some = false};
  }

  beds_Growth growth = {
      .weeks_to_harvest = weeks_to_harvest(sowing),
      .harvest_weeks = crop->harvest_weeks,
  };
  return (beds_GrowthOrNone){.is_some = true, .value = growth};
}

// A long harvest tails off in its last week.
int64_t beds_Crops_yield_per_foot(const beds_Sowing *sowing, int64_t week) {
  const Crop *crop = &crops[sowing->crop];
  int64_t last_week = sowing->week + weeks_to_harvest(sowing) + crop->harvest_weeks - 1;
  bool is_tired = crop->harvest_weeks > 4 && week >= last_week;
  return is_tired ? crop->ounces_per_foot / 2 : crop->ounces_per_foot;
}

// A family stays off its ground for two years. Salad leaves just can't go in three times running.
bool beds_Crops_suits(const beds_Sowing *sowing, beds_OccupantSlice history) {
  Family family = crops[sowing->crop].family;
  bool is_rested = true;
  int times_running = 0;
  for (size_t i = 0; i < history.size; i++) {
    const beds_Occupant *earlier = &history.data[i];
    bool is_related = crops[earlier->crop].family == family;
    if (is_related && sowing->week - earlier->clear_week < 2 * WEEKS) is_rested = false;
    times_running = is_related ? times_running + 1 : 0;
  }
  return family == DAISY ? times_running < 2 : is_rested;
}
