// Random numbers for the tests, which are the same on every machine.
#ifndef RANDOM_H
#define RANDOM_H

#include <stdint.h>

// Set this to a seed before drawing.
static uint64_t random_state;

static inline int below(int limit) {
  random_state = random_state * 6364136223846793005u + 1442695040888963407u;
  return (random_state >> 33) % limit;
}

#endif
