// Tests the demo's crop knowledge. The audits take its answers as given, so they can't.
#include "beds.h"
#include "catalog.h"
#include "check.h"

// The cold slows it by a week, so it's picked in weeks 22 to 29.
static void early_kale_tails_off_in_week_29(void) {
  beds_Sowing sowing = {.crop = KALE, .bed = TUNNEL_BED + 1, .week = 14};
  CHECK(beds_Crops_yield_per_foot(&sowing, 28) == 6);
  CHECK(beds_Crops_yield_per_foot(&sowing, 29) == 3);
}

int main(void) { early_kale_tails_off_in_week_29(); }
