#include "nests.h"
#include <math.h>
#include <stdio.h>
#include <stdlib.h>
#include <string.h>

#define STANDARD_NAN 0x7ff8000000000000
#define ONE 0x3ff0000000000000
#define MOST_VALUES 300007

// Quiet and signaling NaNs, of both signs.
static const uint64_t nans[] = {0x7ff8000000000123, 0xfff8000000000000, 0x7ff0000000000001,
                                0xffffffffffffffff};

static double values[MOST_VALUES];
static int failures;

// Runs the peaks on `size` values, which are all 1 but for the first and the last.
static void check(size_t size, size_t from, uint64_t first, uint64_t last, uint64_t held,
                  uint64_t expected) {
  for (size_t i = 0; i < size; i++) values[i] = 1;
  memcpy(&values[0], &first, 8);
  memcpy(&values[size - 1], &last, 8);

  double cells[2];
  for (int i = 0; i < 2; i++) memcpy(&cells[i], &held, 8);
  nests_peaks((nests_F64Slice){values, size}, from, (nests_MutableF64Slice){cells, 2});
  for (int i = 0; i < 2; i++) {
    unsigned long long bits;
    memcpy(&bits, &cells[i], 8);
    if (bits == expected) continue;

    printf("With %zu values, cell %d ended as %llx\n", size - from, i, bits);
    failures++;
  }
}

static void check_peaks(void) {
  // These run one at a time, in vectors, and on several cores.
  size_t sizes[] = {2, 1001, MOST_VALUES};
  for (int s = 0; s < 3; s++) {
    for (int i = 0; i < 4; i++) {
      for (int j = 0; j < 4; j++) check(sizes[s], 0, nans[i], nans[j], ONE, STANDARD_NAN);
      check(sizes[s], 0, ONE, nans[i], ONE, STANDARD_NAN);
      check(sizes[s], 0, ONE, ONE, nans[i], STANDARD_NAN);
      check(sizes[s], sizes[s], ONE, ONE, nans[i], nans[i]);
    }
  }
}

typedef union {
  uint64_t bits;
  double number;
} Cell;

static void run_sweep(nests_Sweep shape, nests_Formula formula, nests_Way way, Cell *cells) {
  nests_MutableF64Slice slice = {&cells[0].number, shape.rows * shape.columns};
  nests_sweep(&shape, formula, way, slice);
}

static void check_one_nan(void) {
  static Cell cells[2][5000];
  nests_Sweep shape = {.rows = 5, .columns = 1000, .second_up = 1};
  for (int is_planned = 0; is_planned < 2; is_planned++) {
    for (int i = 0; i < 5000; i++) cells[is_planned][i].number = 1.1;
    cells[is_planned][0].bits = STANDARD_NAN;
    nests_Way way = is_planned ? nests_Way_planned : nests_Way_written;
    run_sweep(shape, nests_Formula_max, way, cells[is_planned]);
  }

  for (int i = 0; i < 5000; i++) {
    unsigned long long written = cells[0][i].bits, planned = cells[1][i].bits;
    bool is_nan = cells[0][i].number != cells[0][i].number;
    if (written == planned && is_nan == (i % 1001 == 0)) continue;

    printf("Cell %d ended as %llx as written, and %llx as planned\n", i, written, planned);
    failures++;
  }
}

// A copy keeps its bits, and any NaN that an operation gives is the one in docs/bytecode.md.
static Cell value_of(nests_Formula formula, Cell first, Cell second) {
  double a = first.number, b = second.number, result;
  bool is_lower = a < b || (a == b && signbit(a));
  switch (formula) {
    case nests_Formula_plus:
    case nests_Formula_sum_in_temporary: result = a + b; break;
    case nests_Formula_minus: result = a - b; break;
    case nests_Formula_times: result = a * b; break;
    case nests_Formula_divided_by: result = a / b; break;
    case nests_Formula_min: result = isunordered(a, b) ? NAN : is_lower ? a : b; break;
    case nests_Formula_max: result = isunordered(a, b) ? NAN : is_lower ? b : a; break;
    case nests_Formula_negated: result = -b; break;
    case nests_Formula_abs: result = fabs(b); break;
    case nests_Formula_sqrt: result = sqrt(b); break;
    default: return second;
  }

  return isnan(result) ? (Cell){.bits = STANDARD_NAN} : (Cell){.number = result};
}

// One cell in `rarity` is a NaN, an infinity or a zero.
static Cell drawn_cell(int rarity) {
  static const double odd[] = {INFINITY, -INFINITY, 0.0, -0.0};
  if (rand() % rarity != 0) return (Cell){.number = (rand() % 2001 - 1000) / 7.0};
  return rand() % 2 ? (Cell){.bits = nans[rand() % 4]} : (Cell){.number = odd[rand() % 4]};
}

static void check_sweep(nests_Sweep shape, nests_Formula formula, int rarity) {
  static Cell start[MOST_VALUES], expected[MOST_VALUES], cells[MOST_VALUES];
  int rows = shape.rows, columns = shape.columns;
  for (int i = 0; i < rows * columns; i++) start[i] = expected[i] = drawn_cell(rarity);
  for (int x = 1; x < columns; x++) {
    for (int y = 1; y < rows; y++) {
      Cell *at = &expected[y * columns + x];
      Cell second = shape.is_turned ? start[x * rows + y] : at[-shape.second_up * columns - 1];
      *at = value_of(formula, at[-shape.first_up * columns], second);
    }
  }

  for (nests_Way way = nests_Way_written; way <= nests_Way_tiled; way++) {
    memcpy(cells, start, rows * columns * sizeof(Cell));
    run_sweep(shape, formula, way, cells);
    if (memcmp(cells, expected, rows * columns * sizeof(Cell)) == 0) continue;

    printf("Formula %d left the wrong bits in %d by %d, run in way %d\n", formula, rows, columns, way);
    failures++;
  }
}

// These run one at a time, in vectors of adjacent or scattered cells, in wavefronts and in tiles.
// The large ones are shared among cores.
static void check_sweeps(void) {
  nests_Sweep shapes[] = {
      {.rows = 20, .columns = 20, .second_up = 1},
      {.rows = 5, .columns = 1000, .second_up = 1},
      {.rows = 301, .columns = 907, .second_up = 1},
      {.rows = 301, .columns = 907},
      {.rows = 301, .columns = 907, .first_up = 1},
      {.rows = 301, .columns = 907, .is_turned = true},
  };
  for (size_t s = 0; s < sizeof shapes / sizeof shapes[0]; s++) {
    for (nests_Formula f = nests_Formula_plus; f <= nests_Formula_copy_in_temporary; f++) {
      check_sweep(shapes[s], f, 3);
      check_sweep(shapes[s], f, 1000);
    }
  }
}

int main(void) {
  check_peaks();
  check_one_nan();
  check_sweeps();
  return failures > 0;
}
