#!/bin/sh
# Checks the bits of the NaNs that nests leave in peaks and other cells. Stet shows every NaN as the
# same one, so this looks at the cells from C.
set -eu

if ! command -v cc >/dev/null; then
  echo "there's no C compiler" >"$SKIP_FILE"
  exit 0
fi

out=$(mktemp -d)
trap 'rm -rf "$out"' EXIT
stet build test/nan_bits/nests.stet --lib c -o "$out"
cc -O2 -iquote "$out" test/nan_bits/check.c "$out/nests_rt.c" "$out/libnests.a" -pthread -lm \
  -o "$out/check"
for cores in 1 3 64; do STET_CORES=$cores "$out/check"; done
