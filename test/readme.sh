#!/bin/sh
# Checks that README.md's example prints what it shows. Adding the package to a new program would
# take half a minute, so the example is run from inside it, where its name has no scope.
set -eu

mkdir -p tmp
out=$(mktemp -d tmp/readmeXXXXXX)
trap 'rm -rf "$out"' EXIT

first_block() {
  awk -v kind="$1" 'inside && /^```/ { exit } inside; $0 == "```" kind { inside = 1 }' README.md
}

first_block stet | sed 's|^import waves/|import |' >"$out/main.stet"
stet run "$out/main.stet" >"$out/printed.txt"
first_block text | diff - "$out/printed.txt"
