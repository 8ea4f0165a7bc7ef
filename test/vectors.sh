#!/bin/sh
# Compares optimized builds with the plain version: one with the widest vectors that this machine
# has, and one that stops at AVX2. They run side by side.
set -e
stet build tests/compare.stet -o tmp/compare
tmp/compare &
widest=$!
trap 'kill $widest' EXIT
if [ "$(uname -m)" = x86_64 ]; then
  stet build tests/compare.stet --no-avx512 -o tmp/compare_avx2
  tmp/compare_avx2
fi

trap - EXIT
wait $widest
