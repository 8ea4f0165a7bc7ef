#!/bin/sh
# Fills, fades and overwrites a small log and a large one in an optimized build, whose vector
# instructions the other tests don't run. The benchmark fails if any surviving reading is wrong.
set -e
stet build bench/main.stet -o tmp/bench
tmp/bench 64
tmp/bench 262144
