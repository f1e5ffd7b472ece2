// Tests the demo's crop knowledge. The audits take its answers as given, so they can't.
#include "beds.h"
#include "catalog.h"
#include "check.h"

// The cold slows it by a week, so it's picked in weeks 22 to 29.
static void early_kale_tails_off_in_week_29(void) {
  beds_Sowing sowing = {.crop = KALE, .bed = TUNNEL_BED + 1, .week = 14};
  CHECK(beds_Crops_yield_per_foot(&sowing, 28) == 6);
  CHECK(beds_Crops_yield_per_foot(&sowing, 29) == 3);
}

static void yields_are_full_until_the_last_week(beds_Sowing sowing) {
  beds_GrowthOrNone growth = beds_Crops_growth(&sowing);
  if (!growth.is_some) return;

  int64_t first_week = sowing.week + growth.value.weeks_to_harvest;
  for (int64_t week = first_week; week < first_week + growth.value.harvest_weeks - 1; week++) {
    CHECK(beds_Crops_yield_per_foot(&sowing, week) == crops[sowing.crop].ounces_per_foot);
  }
}

int main(void) {
  for (int crop = 0; crop < CROP_COUNT; crop++) {
    for (int bed = TUNNEL_BED; bed <= TUNNEL_BED + 1; bed++) {
      for (int week = 0; week < WEEKS; week++) {
        yields_are_full_until_the_last_week((beds_Sowing){.crop = crop, .bed = bed, .week = week});
      }
    }
  }
  early_kale_tails_off_in_week_29();
}
