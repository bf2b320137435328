#!/bin/sh
# Checks that a peak's NaN always has the README's bits, and that a nest with no iterations keeps
# any other NaN's. Stet shows every NaN as the same one, so this looks at the cells from C.
set -eu

if ! command -v cc >/dev/null; then
  echo "there's no C compiler" >"$SKIP_FILE"
  exit 0
fi

out=$(mktemp -d)
trap 'rm -rf "$out"' EXIT
stet build test/nan_bits/peaks.stet --lib c -o "$out"
cc -O2 -iquote "$out" test/nan_bits/check.c "$out/peaks_rt.c" "$out/libpeaks.a" -pthread -o "$out/check"
"$out/check"
