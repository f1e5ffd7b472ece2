// A small planner, which wants lettuce every week and finds room for some slower crops.
#include <inttypes.h>
#include <stdio.h>

#include "beds.h"
#include "catalog.h"

#define COUNT(array) (sizeof(array) / sizeof *(array))

// A capacity of 0 tells the library that the memory is ours.
#define LIST(array) {array, COUNT(array), 0}

static beds_Demand every_week(int crop, int first_week, int last_week, int ounces) {
  static int64_t weekly[CROP_COUNT][WEEKS];
  for (int week = first_week; week <= last_week; week++) weekly[crop][week] = ounces;
  return (beds_Demand){
      .crop = crop, .value = crops[crop].cents_per_ounce, .weekly = LIST(weekly[crop])};
}

static beds_Demand keeping(int weeks, beds_Demand demand) {
  demand.keep_weeks = weeks;
  return demand;
}

static void print_sowings(beds_JobList calendar) {
  puts("Sowings");
  for (size_t i = 0; i < calendar.size; i++) {
    if (calendar.data[i].action != beds_Action_sow) continue;
    const beds_Planting *sown = &calendar.data[i].planting;
    printf("  week %" PRId64 ": %-8s in bed %" PRId64 ", feet %2" PRId64 " to %2" PRId64
           ", ready in week %" PRId64 "%s\n",
           sown->sow_week, crops[sown->crop].name, sown->bed, sown->from_foot, sown->to_foot,
           sown->harvest_week, sown->is_new ? "" : " (already booked)");
  }
}

static void print_warnings(beds_PlantingList failing_bookings) {
  if (failing_bookings.size > 0) puts("\nWarning: these bookings break the rotation");
  for (size_t i = 0; i < failing_bookings.size; i++) {
    const beds_Planting *booked = &failing_bookings.data[i];
    printf("  week %" PRId64 ": %-8s in bed %" PRId64 ", feet %2" PRId64 " to %2" PRId64 "\n",
           booked->sow_week, crops[booked->crop].name, booked->bed, booked->from_foot,
           booked->to_foot);
  }
}

// Draws each foot as its crop's initial.
static void print_bed(const beds_BedMap *map, int week) {
  beds_StretchList stretches = map->weeks.data[week];
  for (size_t i = 0; i < stretches.size; i++) {
    beds_Stretch stretch = stretches.data[i];
    char mark = '.';
    if (stretch.planting.is_some) {
      mark = crops[map->plantings.data[stretch.planting.value].crop].name[0];
    }
    for (int64_t foot = stretch.from_foot; foot < stretch.to_foot; foot++) putchar(mark);
  }
}

static void print_maps(beds_BedMapList beds, int first_week, int last_week) {
  puts("\nBeds");
  for (int week = first_week; week <= last_week; week++) {
    printf("  week %d:", week);
    for (size_t bed = 0; bed < beds.size; bed++) {
      putchar(' ');
      print_bed(&beds.data[bed], week);
    }
    putchar('\n');
  }
}

static void print_shortfalls(beds_ShortfallList shortfalls) {
  puts("\nShortfalls");
  for (size_t i = 0; i < shortfalls.size; i++) {
    beds_Shortfall shortfall = shortfalls.data[i];
    printf("  week %" PRId64 ": %" PRId64 " oz of %s\n", shortfall.week, shortfall.amount,
           crops[shortfall.crop].name);
  }
}

// Leaves out the weeks when there's nothing on hand.
static void print_store(const beds_StoreRecord *store) {
  printf("\nStore of %s, in oz\n", crops[store->crop].name);
  for (size_t week = 0; week < store->weeks.size; week++) {
    beds_StoreWeek row = store->weeks.data[week];
    if (row.used == 0 && row.spoiled == 0 && row.left == 0) continue;
    printf("  week %zu: %3" PRId64 " picked, %3" PRId64 " used, %3" PRId64 " spoiled, %3" PRId64
           " left\n",
           week, row.picked, row.used, row.spoiled, row.left);
  }

  if (store->closing_store.size == 0) puts("  closing store: empty");
  for (size_t i = 0; i < store->closing_store.size; i++) {
    beds_Lot lot = store->closing_store.data[i];
    printf("  closing store: %" PRId64 " good until week %" PRId64 "\n", lot.amount,
           lot.last_good_week);
  }
}

int main(void) {
  int64_t bed_feet[] = {16, 24, 24, 24};
  beds_Planting planted[] = {
      // Last year's crops, which the rotation has to work around.
      {.crop = TOMATO, .bed = 0, .from_foot = 0, .to_foot = 8,
       .sow_week = -33, .harvest_week = -23, .clear_week = -15},
      {.crop = CABBAGE, .bed = 1, .from_foot = 0, .to_foot = 24,
       .sow_week = -30, .harvest_week = -19, .clear_week = -17},
      // This year's onions already have their place.
      {.crop = ONION, .bed = 2, .from_foot = 0, .to_foot = 10,
       .sow_week = 14, .harvest_week = 30, .clear_week = 33},
  };
  beds_Demand demands[] = {
      every_week(LETTUCE, 16, 44, 96),
      every_week(TOMATO, 29, 36, 80),
      keeping(20, every_week(CARROT, 27, 41, 70)),
      every_week(KALE, 24, 37, 36),
  };
  beds_Request request = {
      .weeks = WEEKS,
      .this_week = 10,
      .bed_feet = LIST(bed_feet),
      .planted = LIST(planted),
      .demands = LIST(demands),
      .min_feet = 3,
      .beam_width = 16,
  };

  beds_PlanOrProblem result = beds_plan(&request);
  if (result.kind == beds_PlanOrProblem_failed) {
    beds_Text message = beds_Problem_message(&result.failed);
    fprintf(stderr, "Can't plan: %.*s\n", (int)message.size, message.data);
    beds_drop_Text(&message);
    return 1;
  }

  print_sowings(result.ok.calendar);
  print_warnings(result.ok.failing_bookings);
  print_maps(result.ok.beds, 10, 44);
  for (size_t i = 0; i < COUNT(demands); i++) {
    if (demands[i].keep_weeks > 0) print_store(&result.ok.stores.data[i]);
  }
  print_shortfalls(result.ok.shortfalls);
  beds_drop_Plan(&result.ok);
}
