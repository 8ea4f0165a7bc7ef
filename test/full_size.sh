#!/bin/sh
# Fills, fades and overwrites a small log and a large one in an optimized build, whose vector
# instructions the other tests don't run. The benchmark fails if any surviving reading is wrong.
set -e
stet build bench/main.stet -o tmp/bench
tmp/bench 64
tmp/bench 262144

# This one fails if a full log of long or tiny blocks is any different after a restart.
stet build bench/restart.stet -o tmp/restart
tmp/restart 65536 256
tmp/restart 65536 9
tmp/restart 65536 256 back
tmp/restart 65536 9 back
