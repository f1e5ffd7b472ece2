// The grower's crop knowledge. catalog.c answers the library's questions from it.
#ifndef CATALOG_H
#define CATALOG_H

#include <stdbool.h>

// Week 0 is the first week of January, and bed 0 is under a tunnel.
enum { WEEKS = 52, TUNNEL_BED = 0 };

enum {
  LETTUCE, ENDIVE, RADISH, ARUGULA, TURNIP, KALE, CABBAGE, BROCCOLI,
  CARROT, PARSNIP, FENNEL, SPINACH, BEET, CHARD, ONION, LEEK,
  PEA, BEAN, TOMATO, PEPPER, POTATO, CUCUMBER, ZUCCHINI, SQUASH,
  CROP_COUNT
};

typedef enum { DAISY, BRASSICA, UMBEL, GOOSEFOOT, ALLIUM, LEGUME, NIGHTSHADE, CUCURBIT } Family;

typedef struct {
  const char *name;
  Family family;
  int first_sowing, last_sowing;  // Outdoors.
  int weeks_to_harvest, harvest_weeks;
  int ounces_per_foot;  // In each week of the harvest.
  int cents_per_ounce;
} Crop;

extern const Crop crops[CROP_COUNT];

// Whether it's one of the six crops that can be stored for months.
bool keeps_well(int crop);

#endif
