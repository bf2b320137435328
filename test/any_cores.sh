#!/bin/sh
# Checks that a tie for a peak is settled in the same way on one core and on several.
set -eu

out=$(mktemp -d)
trap 'rm -rf "$out"' EXIT
stet build test/tied_components.stet -o "$out/check"
for cores in 1 4; do STET_CORES=$cores "$out/check"; done
