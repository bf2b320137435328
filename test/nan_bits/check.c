#include "nests.h"
#include <stdio.h>
#include <string.h>

#define README_NAN 0x7ff8000000000000
#define ONE 0x3ff0000000000000
#define MOST_VALUES 300007

// Quiet and signaling NaNs, of both signs.
static const uint64_t nans[] = {0x7ff8000000000123, 0xfff8000000000000, 0x7ff0000000000001,
                                0xffffffffffffffff};

static double values[MOST_VALUES];
static int failures;

// Runs the peaks on `size` values, which are all 1 but for the first and the last.
static void check(size_t size, size_t from, uint64_t first, uint64_t last, uint64_t held,
                  uint64_t expected) {
  for (size_t i = 0; i < size; i++) values[i] = 1;
  memcpy(&values[0], &first, 8);
  memcpy(&values[size - 1], &last, 8);

  double cells[2];
  for (int i = 0; i < 2; i++) memcpy(&cells[i], &held, 8);
  nests_peaks((nests_F64Slice){values, size}, from, (nests_MutableF64Slice){cells, 2});
  for (int i = 0; i < 2; i++) {
    unsigned long long bits;
    memcpy(&bits, &cells[i], 8);
    if (bits == expected) continue;

    printf("With %zu values, cell %d ended as %llx\n", size - from, i, bits);
    failures++;
  }
}

static void check_peaks(void) {
  // These run one at a time, in vectors, and on several cores.
  size_t sizes[] = {2, 1001, MOST_VALUES};
  for (int s = 0; s < 3; s++) {
    for (int i = 0; i < 4; i++) {
      for (int j = 0; j < 4; j++) check(sizes[s], 0, nans[i], nans[j], ONE, README_NAN);
      check(sizes[s], 0, ONE, nans[i], ONE, README_NAN);
      check(sizes[s], 0, ONE, ONE, nans[i], README_NAN);
      check(sizes[s], sizes[s], ONE, ONE, nans[i], nans[i]);
    }
  }
}

static void check_one_nan(void) {
  static union { uint64_t bits; double number; } cells[2][5000];
  for (int is_planned = 0; is_planned < 2; is_planned++) {
    for (int i = 0; i < 5000; i++) cells[is_planned][i].number = 1.1;
    cells[is_planned][0].bits = README_NAN;
    nests_sweep(is_planned, 5, (nests_MutableF64Slice){&cells[is_planned][0].number, 5000});
  }

  for (int i = 0; i < 5000; i++) {
    unsigned long long written = cells[0][i].bits, planned = cells[1][i].bits;
    bool is_nan = cells[0][i].number != cells[0][i].number;
    if (written == planned && is_nan == (i % 1001 == 0)) continue;

    printf("Cell %d ended as %llx as written, and %llx as planned\n", i, written, planned);
    failures++;
  }
}

int main(void) {
  check_peaks();
  check_one_nan();
  return failures > 0;
}
