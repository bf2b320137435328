#include "peaks.h"
#include <stdio.h>
#include <string.h>

#define README_NAN 0x7ff8000000000000
#define ONE 0x3ff0000000000000
#define MOST_VALUES 300007

// Quiet and signaling NaNs, of both signs.
static const uint64_t nans[] = {0x7ff8000000000123, 0xfff8000000000000, 0x7ff0000000000001,
                                0xffffffffffffffff};

static double values[MOST_VALUES];
static int failures;

// Runs the peaks on `size` values, which are all 1 but for the first and the last.
static void check(size_t size, size_t from, uint64_t first, uint64_t last, uint64_t held,
                  uint64_t expected) {
  for (size_t i = 0; i < size; i++) values[i] = 1;
  memcpy(&values[0], &first, 8);
  memcpy(&values[size - 1], &last, 8);

  double cells[2];
  for (int i = 0; i < 2; i++) memcpy(&cells[i], &held, 8);
  peaks_run((peaks_F64Slice){values, size}, from, (peaks_MutableF64Slice){cells, 2});
  for (int i = 0; i < 2; i++) {
    unsigned long long bits;
    memcpy(&bits, &cells[i], 8);
    if (bits == expected) continue;

    printf("With %zu values, cell %d ended as %llx\n", size - from, i, bits);
    failures++;
  }
}

int main(void) {
  // These run one at a time, in vectors, and on several cores.
  size_t sizes[] = {2, 1001, MOST_VALUES};
  for (int s = 0; s < 3; s++) {
    for (int i = 0; i < 4; i++) {
      for (int j = 0; j < 4; j++) check(sizes[s], 0, nans[i], nans[j], ONE, README_NAN);
      check(sizes[s], 0, ONE, nans[i], ONE, README_NAN);
      check(sizes[s], 0, ONE, ONE, nans[i], README_NAN);
      check(sizes[s], sizes[s], ONE, ONE, nans[i], nans[i]);
    }
  }

  return failures > 0;
}
