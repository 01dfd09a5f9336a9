#!/bin/sh
# Runs a large tile and a long list through the built program. slow/largest.sh has the very largest.
set -eu

echo 'wall stone 4096 4095 black white' > list
"$PROGRAM" list built > out
grep -qx 'checked 13 levels, and found no seams' out

seq 20000 | sed 's/.*/patch-& moss 16 3 black white seed=&/' > list
"$PROGRAM" list built > out
grep -qx 'checked 100,000 levels, and found no seams' out
[ "$(grep -c '^tile ' built/atlas.txt)" = 100000 ]
